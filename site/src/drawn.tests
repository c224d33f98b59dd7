// Draws what some members mean to offer, and writes it out as they might. None of this uses the
// code that reads it back.
import random { Rng }
import unicode
import ./lists { Garment, Lists }

pub data Item { code: Text, title: Text, wishes: List<Text> }
pub data Member { name: Text, address: List<Text>, items: List<Item> }

// These are chosen to look like each other, or like a part of the format.
const names: List<Text> = ["Ann", "Ann Lee", "Lee, Bo", "Zoë O'Neil", "Member 2", "李 娜"]
const codes: List<Text> = ["1", "2", "3", "01", "12", "A1", "A12", "A-1", "1A", "É2", "OR1"]
const address_lines: List<Text> = ["1 Elm", "Apt #2", "c/o: Sam; rear", "York, OR", "97202", "A1"]

const titles: List<Text> = [
  "Coat", "Never worn coat", "Boots, 9", `Jeans 32"`, "Hat; not wool", "Scarf: red | blue", "501",
  "Robe d'été", "Top like A1",
]

pub fn pick(options: [Text], edit rng: Rng) -> Text { options[rng.below(options.size)] }

// Returns from `least` to `most` of the options, in any order.
pub fn some_of(options: [Text], least: Int, most: Int, edit rng: Rng) -> List<Text> {
  var chosen: List<Text> = copy options
  rng.shuffle(edit chosen)
  chosen.truncate(least + rng.below(most - least + 1))
  chosen
}

// Everyone has a garment. A wish may be for one of their own, or for one that nobody lists.
pub fn draw_members(edit rng: Rng) -> List<Member> {
  var members = List<Member>()
  for name in some_of(names, 2, 5, edit rng) {
    members.push(Member { name, address: some_of(address_lines, 0, 3, edit rng), items: [] })
  }

  for index, code in some_of(codes, members.size, codes.size, edit rng) {
    owner = if index < members.size { index } else { rng.below(members.size) }
    item = Item { code, title: pick(titles, edit rng), wishes: some_of(codes, 0, 6, edit rng) }
    members[owner].items.push(item)
  }

  members
}

// Returns the garments as they should be read, with just the wishes that could be met.
pub fn garments_meant(members: [Member]) -> Map<Text, Garment> {
  var garments = Map<Text, Garment>()
  for member in members {
    others = members.filter(other => other.name != member.name).flat_map(other => other.items)
    for item in member.items {
      accepts = item.wishes.filter(wish => others.any(other => other.code == wish))
      garments[item.code] = Garment { owner: member.name, title: item.title, accepts }
    }
  }

  garments
}

pub fn addresses_meant(members: [Member], between_lines: Str) -> Map<Text, Text> {
  Map.of(members, member => (member.name, member.address.join(between_lines)))
}

// Returns a line for each name, garment and line of an address, with no blanks or comments.
pub fn write_lines(members: [Member], edit rng: Rng) -> List<Text> {
  var lines = List<Text>()
  for member in members {
    lines.push(labeled("Member", member.name, edit rng))
    address = member.address.map(line => labeled("Address", line, edit rng))
    items = member.items.map(item => {
      mark = pick(["; ", ";", ", ", ". ", " | "], edit rng)
      keyword = pick(["accepts ", "Accepts: ", "ACCEPTS\t"], edit rng)
      wishes: Text = if item.wishes.is_empty() { "nothing" } else { write_wishes(item, edit rng) }
      labeled(item.code, "{item.title}{mark}{keyword}{wishes}", edit rng)
    })

    lines.append(if rng.below(4) == 0 { items + address } else { address + items })
  }

  lines
}

pub fn write_wishes(item: Item, edit rng: Rng) -> Text {
  between = pick([", ", ",", " ", " or ", "; "], edit rng)
  item.wishes.map(wish => in_any_case(wish, edit rng)).join(between)
}

// Joins the lines, with some blank ones and comments among them.
pub fn write_text(lines: [Text], edit rng: Rng) -> Text {
  ending = pick(["\n", "\r\n"], edit rng)
  var text = pick(["", "\u{feff}"], edit rng)
  for line in lines {
    if rng.below(5) == 0 {
      text.add(pick(["", " ", "# 1: Cape; accepts 2"], edit rng) + ending)
    }

    text.add(line + ending)
  }

  text
}

pub fn in_any_case(word: Str, edit rng: Rng) -> Text {
  pick([word, unicode.lower(word), unicode.upper(word)], edit rng)
}

fn labeled(label: Str, rest: Str, edit rng: Rng) -> Text {
  indent = pick(["", "", " ", "\t"], edit rng)
  colon = pick([": ", ":", " :\u{a0}"], edit rng)
  "{indent}{in_any_case(label, edit rng)}{colon}{rest}"
}
