// What's kept of an asked or locked circle that has been dissolved, until its members are told.
import json { Json }
import ./circle { Circle }
import ./lists { Lists }

// With a no, the code is that of the garment whose owner said it.
pub type Reason = no(code: Text) | withdrawal(code: Text) | new_lists | called_off

pub data RememberedGarment { code: Text, title: Text, owner: Text }

// The garments are as they were at the time, since later lists may change or drop them.
pub data Dissolved { number: Int, garments: List<RememberedGarment>, reason: Reason }

// Saved swaps have this field under its earlier name.
pub Dissolved is Json { garments as "offers" }

// Returns the asked and locked circles that are in `before` and not in `after`.
pub fn dissolved_between(
  before: Map<Int, Circle>,
  after: Map<Int, Circle>,
  lists: Lists,
  reason: Reason,
) -> List<Dissolved> {
  claim every number, circle in before {
    if circle.is_held() and not after.has(number) {
      any entry in result { entry.number == number }
    }
  }

  claim every entry in result {
    entry.reason == reason and is_loss(entry, before, after, lists)
  }

  before.keys()
    .filter(number => before[number].is_held() and not after.has(number))
    .map(number => Dissolved { number, garments: remember(before[number].codes, lists), reason })
}

fn remember(codes: [Text], lists: Lists) -> List<RememberedGarment> {
  claim are_garments_of(result, codes, lists)

  codes.map(code => {
    RememberedGarment { code, title: lists.garments[code].title, owner: lists.garments[code].owner }
  })
}

// The entry is about an asked or locked circle that has gone, and has its garments as they were.
pub spec fn is_loss(
  entry: Dissolved,
  before: Map<Int, Circle>,
  after: Map<Int, Circle>,
  lists: Lists,
) -> Bool {
  before.get(entry.number) is some(circle)
    and circle.is_held()
    and not after.has(entry.number)
    and are_garments_of(entry.garments, circle.codes, lists)
}

spec fn are_garments_of(garments: [RememberedGarment], codes: [Text], lists: Lists) -> Bool {
  garments.size == codes.size and every place, garment in garments {
    garment.code == codes[place]
      and lists.garments.get(garment.code) is some(listed)
      and (garment.title, garment.owner) == (listed.title, listed.owner)
  }
}
