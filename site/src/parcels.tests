import ./helpers { codes, lists_of }

test "each locked garment goes to the member who accepted it" {
  var swap = Swap(lists_of("A1>C1 B1>A1 C1>B1 A2>B2 B2>A2"))
  expect swap.propose(codes("A2 B2")) and swap.propose(codes("A1 B1 C1"))
  expect to_mail(swap).is_empty()
  swap.set_locked(2, true)
  expect to_mail(swap) == [
    Parcel { circle_number: 2, code: "A1", sender: "A", recipient: "B", in_return: "C1" },
    Parcel { circle_number: 2, code: "B1", sender: "B", recipient: "C", in_return: "A1" },
    Parcel { circle_number: 2, code: "C1", sender: "C", recipient: "A", in_return: "B1" },
  ]
}
