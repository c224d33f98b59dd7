// Turns circles into the parcels that members mail. The loops' cards and the slips are drawn from
// these, so the claims here are about what members are really told to do.
import ./lists { Lists, next_place, previous_place }
import ./swap { Swap }

// `code` is the garment in the parcel, and `in_return` is the one that its sender gets for it.
pub data Parcel { circle_number: Int, code: Text, sender: Text, recipient: Text, in_return: Text }

pub fn parcels_of(lists: Lists, circle_number: Int, codes: [Text]) -> List<Parcel> {
  require lists.allows(codes)
  claim result.map(parcel => parcel.code) == codes
  claim is_fair(result, lists) and is_balanced(result) and has_no_garment_twice(result)
  claim every parcel in result { parcel.circle_number == circle_number }

  parcels = List.filled_by(codes.size, place => Parcel {
    circle_number,
    code: codes[place],
    sender: lists.garments[codes[place]].owner,
    recipient: lists.garments[codes[next_place(place, codes.size)]].owner,
    in_return: codes[previous_place(place, codes.size)],
  })

  prove every member: Text { surplus(parcels, member) == 0 } by { chain_balances(parcels, member) }
  parcels
}

// Returns the parcels of the locked circles.
pub fn to_mail(swap: Swap) -> List<Parcel> {
  claim is_fair(result, swap.lists) and is_balanced(result)

  // No garment is promised to two people, or mailed after it has been withdrawn.
  claim has_no_garment_twice(result)
  claim every parcel in result { not swap.withdrawn.has(parcel.code) }

  // Nobody mails a garment in return for one that they've refused for it.
  claim every parcel in result {
    every no in swap.noes {
      (parcel.code, parcel.in_return) != (no.wish.given, no.wish.received)
    }
  }

  // All that's locked is mailed, and nothing else is.
  claim every _, circle in swap.circles {
    if circle.is_locked {
      every code in circle.codes {
        any parcel in result { parcel.code == code }
      }
    }
  }

  claim every parcel in result { is_from_locked_circle(parcel, swap) }

  var parcels = List<Parcel>()
  for number, circle in swap.circles {
    invariant has_no_garment_twice(parcels)
    invariant every parcel in parcels {
      is_from_locked_circle(parcel, swap) and not _rest.has(parcel.circle_number)
    }

    if circle.is_locked { parcels.append(parcels_of(swap.lists, number, circle.codes)) }
  }

  parcels
}

// Each sender mails a garment of their own to someone else, and is mailed one that they accepted
// for it.
spec fn is_fair(parcels: [Parcel], lists: Lists) -> Bool {
  every sent in parcels {
    lists.garments.get(sent.code) is some(garment)
      and garment.owner == sent.sender
      and sent.recipient != sent.sender
      and garment.accepts.has(sent.in_return)
      and any received in parcels {
        received.code == sent.in_return and received.recipient == sent.sender
      }
  }
}

// Everyone sends exactly as many as they receive.
spec fn is_balanced(parcels: [Parcel]) -> Bool {
  every member: Text { surplus(parcels, member) == 0 }
}

spec fn surplus(parcels: [Parcel], member: Str) -> Int {
  parcels.count(parcel => parcel.recipient == member)
    - parcels.count(parcel => parcel.sender == member)
}

spec fn has_no_garment_twice(parcels: [Parcel]) -> Bool {
  every later in 0..parcels.size {
    every earlier in 0..later { parcels[earlier].code != parcels[later].code }
  }
}

spec fn is_from_locked_circle(parcel: Parcel, swap: Swap) -> Bool {
  swap.circles.get(parcel.circle_number) is some(circle)
    and circle.is_locked
    and circle.codes.has(parcel.code)
}

// Where each recipient sends the next parcel, only the first sender and the last recipient can be
// out of balance. In a circle, those are the same member.
proof fn chain_balances(parcels: [Parcel], member: Str) {
  require parcels.size >= 1
  require every place in 1..parcels.size { parcels[place].sender == parcels[place - 1].recipient }
  claim surplus(parcels, member)
    == Int(parcels[parcels.size - 1].recipient == member) - Int(parcels[0].sender == member)

  if parcels.size > 1 { chain_balances(parcels[..parcels.size - 1], member) }
}
