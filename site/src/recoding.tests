// Compares what becomes of withdrawals and noes with two slow models, over drawn changes to the
// lists. The worked examples are in new_lists.tests.
import json
import random { Rng }
import ./drawn { pick, some_of }
import ./lists { Garment, Lists, Wish }
import ./reading { read_lists }
import ./swap { Swap }

// A real garment. The lists don't have its id, and its code is just the number of its row.
data Row { id: Int, owner: Text, title: Text }

// Everyone accepts everything of everyone else's, so only a no can take a wish away.
fn lists_from(rows: [Row]) -> Lists {
  var lists = Lists {}
  for row in rows {
    accepts = rows.filter(other => other.owner != row.owner).map(other => code_of(other, rows))
    lists.garments[code_of(row, rows)] = Garment { owner: row.owner, title: row.title, accepts }
  }

  lists
}

fn code_of(row: Row, rows: [Row]) -> Text { "{1 + (rows.find(row) else panic("it's listed"))}" }

fn join(edit rows: List<Row>, member: Int, edit rng: Rng) {
  place = rng.below(rows.size + 1)
  for index in 0..=rng.below(3) {
    title = pick(["T-shirt", "T-shirt", "Hat"], edit rng)
    rows.insert(place, Row { id: 10 * member + index, owner: "Member {member}", title })
  }
}

fn look_alike(row: Row, other: Row) -> Bool {
  row.owner == other.owner and row.title == other.title
}

fn could_pass_for(row: Row, other: Row, heirs: [(Row, Row)]) -> Bool {
  look_alike(row, other)
    or heirs.any(((heir, was)) => look_alike(row, heir) and could_pass_for(was, other, heirs))
}

// This doesn't know how the page tells garments apart. It knows which they really are.
test "however the rows move, a withdrawal or a no stays with its garments and any like them" (
  seed: u32,
) {
  var rng = random.new(seed), rows = List<Row>()
  for member in 0..3 { join(edit rows, member, edit rng) }
  var swap = Swap(lists_from(rows)), withdrawn = List<Row>(), refused = List<(Row, Row)>()
  var heirs = List<(Row, Row)>()
  for member in 3..7 {
    (ours, theirs) = (copy rows[rng.below(rows.size)], copy rows[rng.below(rows.size)])
    if ours.owner == theirs.owner {
      swap.withdraw(code_of(ours, rows))
      withdrawn.push(ours)
    } else {
      expect swap.record_no(Wish { given: code_of(ours, rows), received: code_of(theirs, rows) })
      refused.push((ours, theirs))
    }

    before = copy rows
    if rng.below(3) == 0 { rows.retain(row => row.owner != theirs.owner) }
    join(edit rows, member, edit rng)

    // A newcomer who takes the row of a member who has left looks like a correction.
    for place, row in rows {
      if not before.has(row) and before.get(place) is some(was) and not rows.has(was) {
        heirs.push((row, was))
      }
    }

    swap.replace_lists(lists_from(rows))
    for row in rows {
      is_withdrawn = swap.withdrawn.has(code_of(row, rows))
      if withdrawn.has(row) { expect is_withdrawn }
      if is_withdrawn { expect withdrawn.any(it => could_pass_for(row, it, heirs)) }
      for other in rows {
        if other.owner == row.owner { continue }
        is_wanted = swap.lists.would_trade(code_of(row, rows), code_of(other, rows))
        if refused.has((row, other)) { expect not is_wanted }
        expect is_wanted or refused.any(no => {
          could_pass_for(row, no.0, heirs) and could_pass_for(other, no.1, heirs)
        })
      }
    }
  }
}

// The organizer's own sheet, which never has a no written into it. It has a description under each
// code, and some are alike. A description's first letter is its owner's name.
data Sheet { titles: Map<Text, Text>, wishes: List<(Text, Text)> }

const all_codes: List<Text> = ["1", "2", "3", "4", "5", "6"]
const all_titles: List<Text> = ["A coat", "A hat", "A top", "B boots", "B hat", "C dress", "C hat"]

// Garments are added, repeated, dropped, reworded and given other codes, and most accept each
// other.
fn draw_sheet(earlier: Map<Text, Text>, edit rng: Rng) -> Sheet {
  var titles = copy earlier
  for _ in 0..if titles.size < 3 { 8 } else { rng.below(3) } {
    (code, title) = (pick(all_codes, edit rng), pick(all_titles, edit rng))
    other = titles.keys().first_where(it => titles[it] == title and rng.below(3) > 0)
    displaced = titles.swap_remove(code)
    if other is some(from) {
      titles.swap_remove(from)
      if displaced is some(it) and rng.below(2) == 0 { titles[from] = it }
    }

    titles[code] = title
  }

  var wishes = List<(Text, Text)>()
  for code, title in titles {
    for wanted in some_of(titles.keys(), titles.size - 1, titles.size, edit rng) {
      if titles[wanted][0] != title[0] { wishes.push((code, wanted)) }
    }
  }

  Sheet { titles, wishes }
}

fn Sheet.text(self) -> Text {
  var text = ""
  for owner in ["A", "B", "C"] {
    text.add("Member: {owner}\n")
    for code, title in @titles {
      if not title.starts_with(owner) { continue }
      wanted = @wishes.filter(wish => wish.0 == code).map(wish => wish.1)
      text.add("{code}: {title}; accepts {wanted.first() else "nothing"}")
      for other in wanted[min(1, wanted.size)..] { text.add(", {other}") }
      text.add("\n")
    }
  }

  text
}

fn Sheet.codes_of(self, title: Str) -> List<Text> {
  @titles.keys().filter(code => @titles[code] == title)
}

// Whether the sheet both takes a code from the garments with this description and gives them one.
fn is_muddled(title: Str, before: Sheet, after: Sheet) -> Bool {
  kept = before.codes_of(title).count(code => after.titles.get(code) == title)
  kept < before.codes_of(title).size and kept < after.codes_of(title).size
}

// Whether what was said of one code applies to another, in the organizer's words.
fn applies(from: Str, before: Sheet, to: Str, after: Sheet) -> Bool {
  (was, now) = (before.titles[from], after.titles[to])
  if was == now { return from == to or is_muddled(was, before, after) }
  from == to and not is_muddled(was, before, after) and not is_muddled(now, before, after)
}

fn carried(noes: [(Text, Text)], before: Sheet, after: Sheet) -> List<(Text, Text)> {
  var kept = List<(Text, Text)>()
  for given, _ in after.titles {
    for received, _ in after.titles {
      is_refused = noes.any(no => {
        applies(no.0, before, given, after) and applies(no.1, before, received, after)
      })

      if is_refused { kept.push((given, received)) }
    }
  }

  kept
}

fn wishes_in_use(swap: Swap) -> List<(Text, Text)> {
  var wishes = List<(Text, Text)>()
  for code, garment in swap.lists.garments {
    for wanted in garment.accepts { wishes.push((code, wanted)) }
  }

  wishes.sorted()
}

test "what's on offer is what's on the sheet, less just what was refused or withdrawn" (seed: u32) {
  var rng = random.new(seed)
  var sheet = draw_sheet(Map(), edit rng), noes = List<(Text, Text)>(), withdrawn = Set<Text>()
  var swap = Swap(read_lists(sheet.text()).lists)
  for _ in 0..12 {
    wishes = wishes_in_use(swap)
    match rng.below(6) {
      0 | 1 if not wishes.is_empty() => {
        (given, received) = wishes[rng.below(wishes.size)]
        expect swap.record_no(Wish { given, received })
        noes.push((given, received))
      }
      2 => swap = json.decode<Swap>(json.encode(swap))
      3 => {
        code = pick(sheet.titles.keys(), edit rng)
        swap.withdraw(code)
        withdrawn.add(code)
      }
      else => {
        pasted = draw_sheet(sheet.titles, edit rng)
        lists = read_lists(pasted.text()).lists
        noes = carried(noes, sheet, pasted)
        withdrawn = Set.of(
          pasted.titles.keys().filter(to => withdrawn.any(from => applies(from, sheet, to, pasted)))
        )
        noticed = swap.left_out_of(lists).map(wish => (wish.given, wish.received))
        expect noticed.sorted() == pasted.wishes.filter(wish => noes.has(wish)).sorted()
        swap.replace_lists(lists)
        sheet = pasted
      }
    }

    expect wishes_in_use(swap) == sheet.wishes.filter(wish => not noes.has(wish)).sorted()
    expect swap.withdrawn == withdrawn
    expect read_lists(swap.lists.text).lists == swap.lists
  }
}

test "each no that's taken back frees its own wish, and no other trade" (seed: u32) {
  var rng = random.new(seed)
  sheet = draw_sheet(Map(), edit rng)
  var swap = Swap(read_lists(sheet.text()).lists)
  noes = sheet.wishes.filter(_ => rng.below(2) == 0)
  for (given, received) in noes { expect swap.record_no(Wish { given, received }) }
  pasted = draw_sheet(sheet.titles, edit rng)
  lists = read_lists(pasted.text()).lists
  var refused = carried(noes, sheet, pasted), noticed = swap.left_out_of(lists)
  rng.shuffle(edit noticed)
  for index, freed in noticed {
    swap.take_back_no(freed, lists)
    swap = json.decode<Swap>(json.encode(swap))
    refused.retain(it => it != (freed.given, freed.received))
    var after = copy swap
    after.replace_lists(lists)
    expect wishes_in_use(after) == pasted.wishes.filter(wish => not refused.has(wish)).sorted()
    expect after.noes.size == refused.size

    // If she goes back to the earlier sheet instead, no more are free there than she has freed.
    expect swap.left_out_of(read_lists(sheet.text()).lists).size >= noes.size - (index + 1)
  }
}
