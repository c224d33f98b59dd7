import ./helpers { codes, lists_of, outline }

const wishes = "A1>C1,D1 B1>A1 C1>B1 D1>A1 A2>B2 B2>A2"

fn with_two_locked() -> Swap {
  var swap = Swap(lists_of(wishes))
  expect swap.propose(codes("A1 B1 C1")) and swap.propose(codes("A2 B2"))
  swap.set_locked(1, true)
  swap.set_locked(2, true)
  swap
}

test "a circle is taken only in the direction that its members accept" {
  var swap = Swap(lists_of(wishes))
  expect not swap.propose(codes("C1 B1 A1"))
  expect swap.propose(codes("A1 B1 C1"))
  expect outline(swap) == ["1: A1 B1 C1"]
}

test "a circle needs listed garments from two or more different members" {
  var swap = Swap(lists_of("A1>A1,A2,B1,Z9 A2>A1 B1>A1"))
  expect not swap.propose(codes(each("", "A1", "A1 A2", "A1 Z9", "A1 B1 A1 B1")))
}

test "a garment can't join a second circle" {
  var swap = with_two_locked()
  expect not swap.propose(codes("A1 D1"))
}

test "a withdrawal dissolves its circle, frees the rest of it, and leaves the other alone" {
  var swap = with_two_locked()
  swap.withdraw("B1")
  expect not swap.propose(codes("A1 B1 C1"))
  expect swap.propose(codes("A1 D1"))
  expect outline(swap) == ["2: A2 B2 locked", "3: A1 D1"]
}

test "a garment that's put back can be traded again, in a circle with a new number" {
  var swap = with_two_locked()
  swap.withdraw("B1")
  swap.put_back("B1")
  expect swap.propose(codes("A1 B1 C1"))
  expect outline(swap) == ["2: A2 B2 locked", "3: A1 B1 C1"]
}

test "new lists dissolve just the circles that they change" {
  var swap = with_two_locked(), changed = lists_of("{wishes} E1>A1")
  swap.replace_lists(changed)
  expect swap.circles.size == 2
  match each(0..4) {
    0 => changed.garments["B1"].accepts = []
    1 => changed.garments["B1"].title = "A different coat"
    2 => changed.garments["B1"].owner = "E"
    else => _ = changed.garments.swap_remove("B1")
  }

  swap.replace_lists(changed)
  expect outline(swap) == ["2: A2 B2 locked"]
}

test "a saved swap reads back, unless it has been changed to break a rule" {
  saved = json.encode(with_two_locked())
  expect json.try_decode<Swap>(saved) == with_two_locked()
  broken = saved.replace(`["A2","B2"]`, each(`["A1","D1"]`, `["A2","D1"]`, `["A2","Z9"]`))
  expect json.try_decode<Swap>(broken) is none
}

test "a no dissolves only the circle with that trade, and is refused while that's locked" {
  var swap = with_two_locked()
  expect not swap.record_no(Wish { given: "A1", received: "C1" }) and swap == with_two_locked()
  swap.set_locked(1, false)

  // A1 goes to B, but isn't for B1.
  expect swap.record_no(Wish { given: "A1", received: "B1" }) and swap.circles.size == 2
  expect swap.record_no(Wish { given: "A1", received: "C1" })
  expect swap.lists.garments["A1"].accepts == ["D1"] and outline(swap) == ["2: A2 B2 locked"]
}

test "a swap that was saved before noes were kept still opens" {
  saved = json.encode(with_two_locked())
  earlier = saved.replace(`"noes":[],`, "")
  expect earlier != saved and json.try_decode<Swap>(earlier) == with_two_locked()
}

test "a swap that was saved while noes stayed with their old codes still opens" {
  var swap = with_two_locked()
  expect swap.record_no(Wish { given: "A1", received: "D1" })
  no = `{"wish":{"given":"A1","received":"D1"},"keeps_old_codes":true}`
  narrowed = no.replace("true", "false")
  (start, some(rest)) = json.encode(swap).cut_text(`"noes":`) else panic("noes are saved")
  ending = rest.cut_text(`"to_tell":`).1 else panic("To tell comes next")
  noes = each(no, narrowed, "{no},{narrowed}")
  opened = json.decode<Swap>(start + `"noes":[` + noes + `],"to_tell":` + ending)
  expect Set.of(opened.noes) == Set.of(swap.noes) and outline(opened) == outline(swap)
}

test "a saved swap is refused if a loop has a refused trade" {
  no = `"noes":[{"wish":{"given":"A1","received":"C1"}}]`
  saved = json.encode(with_two_locked())
  expect json.try_decode<Swap>(saved.replace(`"noes":[]`, no)) is none
  expect json.try_decode<Swap>(saved.replace(`"noes":[]`, no.replace("C1", "B1"))) is not none
}

test "only an asked circle can be called off" {
  var swap = with_two_locked()
  swap.set_locked(2, false)
  before = copy swap
  swap.call_off(each(1, 2, 3))
  expect swap == before
}

test "taking up a hint adds a wish, and an asked pair with one yes" {
  var swap = Swap(lists_of("A1>C1 B1>A1 C1>D1 D1>C1"))
  expect swap.propose(codes("C1 D1")) and swap.take_up_hint("A1", "B1")
  expect outline(swap) == ["1: C1 D1", "2: A1 B1 asked"] and swap.circles[2].yeses.keys() == ["A1"]
  expect swap.lists == lists_of("A1>C1,B1 B1>A1 C1>D1 D1>C1")
}

test "a hint isn't taken up if it no longer holds, or against a no or a withdrawal" {
  var swap = Swap(lists_of("A1>C1 B1>A1,C1 C1>A1,B1"))
  expect swap.can_take_up("A1", "B1")
  match each(0..8) {
    0 => swap.withdraw("A1")
    1 => swap.withdraw("B1")
    2 => expect swap.record_no(Wish { given: "A1", received: "B1" })
    3 => expect swap.record_no(Wish { given: "B1", received: "A1" })
    4 => expect swap.propose(codes("A1 C1"))
    5 => expect swap.propose(codes("B1 C1"))
    6 => swap.replace_lists(lists_of("A1>B1 B1>A1"))
    else => swap.replace_lists(lists_of("B1>A1"))
  }

  before = copy swap
  expect not swap.take_up_hint("A1", "B1") and swap == before
}

test "a loop to tell of, and a no that's partly taken back, keep the names that they're saved under" {
  var lists = lists_of("A1>B1 A2>B1 B1>A1"), recoded = lists_of("A7>B1 A8>B1 B1>A7")
  lists.garments["A2"].title = "Coat A1"
  for code in ["A7", "A8"] { recoded.garments[code].title = "Coat A1" }
  var swap = Swap(lists)
  expect swap.propose(codes("A1 B1"))
  swap.mark_asked([1])
  expect swap.record_no(Wish { given: "A1", received: "B1" })
  swap.take_back_no(Wish { given: "A8", received: "B1" }, recoded)
  saved = [
    `{"lists":{"text":"","addresses":{"A":"A Street","B":"B Street"},"garments":{`,
    `"A1":{"owner":"A","title":"Coat A1","accepts":[]},`,
    `"A2":{"owner":"A","title":"Coat A1","accepts":["B1"]},`,
    `"B1":{"owner":"B","title":"Coat B1","accepts":["A1"]}}},"circles":[],"withdrawn":[],`,
    `"noes":[{"wish":{"given":"A1","received":"B1"},"freed":[`,
    `{"given":{"code":"A8","twins":["A7"]},"received":{"code":"B1","twins":[]}}]}],`,
    `"to_tell":[{"number":1,"offers":[{"code":"A1","title":"Coat A1","owner":"A"},`,
    `{"code":"B1","title":"Coat B1","owner":"B"}],"reason":{"no":"A1"}}],"next_number":2}`,
  ].join("")

  expect json.encode(swap) == saved and json.try_decode<Swap>(saved) == swap
}
