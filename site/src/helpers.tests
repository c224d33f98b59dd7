import random
import ./lists { Garment, Lists }
import ./swap { Swap }

pub fn codes(text: Str) -> List<Text> { text.words().list().map(word => Text(word)) }

// Builds lists from a shorthand such as "A1>B1,C1 B1>A1". A code's letter is its owner's name.
pub fn lists_of(shorthand: Str) -> Lists {
  var lists = Lists {}
  for entry in shorthand.words() {
    (code, wanted) = entry.cut('>')
    owner = code.first_bytes(1)
    accepts = codes((wanted else "").replace(",", " "))
    lists.addresses[owner] = "{owner} Street"
    lists.garments[code] = Garment { owner, title: "Coat {code}", accepts }
  }

  lists
}

// Describes each circle, as in "2: A1 B1 locked".
pub fn outline(swap: Swap) -> List<Text> {
  swap.circles.map((number, circle) => {
    stage: Text = if circle.is_held() { " {circle.stage().name}" } else { "" }
    "{number}: {circle.codes.join(" ")}{stage}"
  })
}

// Makes lists in which each garment accepts up to `wishes` of the others.
pub fn random_lists(seed: Int, members: Int, garments: Int, wishes: Int) -> Lists {
  var rng = random.new(seed), lists = Lists {}
  for number in 0..garments {
    owner = "Member {rng.below(members)}"
    accepts = List.filled_by(wishes, _ => "G{rng.below(garments)}")
    lists.addresses[owner] = ""
    lists.garments["G{number}"] = Garment { owner, title: "Coat", accepts }
  }

  lists
}
