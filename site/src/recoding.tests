import random { Rng }
import ./drawn { pick }
import ./lists { Garment, Lists }
import ./swap { Swap }

// A real garment. The lists don't have its id, and its code is just the number of its row.
data Row { id: Int, owner: Text, title: Text }

// Everyone accepts everything of everyone else's, so only a no can take a wish away.
fn lists_from(rows: [Row]) -> Lists {
  var lists = Lists {}
  for row in rows {
    accepts = rows.filter(other => other.owner != row.owner).map(other => code_of(other, rows))
    lists.garments[code_of(row, rows)] = Garment { owner: row.owner, title: row.title, accepts }
  }

  lists
}

fn code_of(row: Row, rows: [Row]) -> Text { "{1 + (rows.find(row) else panic("it's listed"))}" }

fn join(edit rows: List<Row>, member: Int, edit rng: Rng) {
  place = rng.below(rows.size + 1)
  for index in 0..=rng.below(3) {
    title = pick(["T-shirt", "T-shirt", "Hat"], edit rng)
    rows.insert(place, Row { id: 10 * member + index, owner: "Member {member}", title })
  }
}

fn look_alike(row: Row, other: Row) -> Bool {
  row.owner == other.owner and row.title == other.title
}

fn could_pass_for(row: Row, other: Row, heirs: [(Row, Row)]) -> Bool {
  look_alike(row, other)
    or heirs.any(((heir, was)) => look_alike(row, heir) and could_pass_for(was, other, heirs))
}

// This doesn't know how the page tells garments apart. It knows which they really are.
test "however the rows move, a withdrawal or a no stays with its garments and any like them" (
  seed: u32,
) {
  var rng = random.new(seed), rows = List<Row>()
  for member in 0..3 { join(edit rows, member, edit rng) }
  var swap = Swap(lists_from(rows)), withdrawn = List<Row>(), refused = List<(Row, Row)>()
  var heirs = List<(Row, Row)>()
  for member in 3..7 {
    (ours, theirs) = (copy rows[rng.below(rows.size)], copy rows[rng.below(rows.size)])
    if ours.owner == theirs.owner {
      swap.withdraw(code_of(ours, rows))
      withdrawn.push(ours)
    } else {
      expect swap.decline(code_of(ours, rows), code_of(theirs, rows))
      refused.push((ours, theirs))
    }

    before = copy rows
    if rng.below(3) == 0 { rows.retain(row => row.owner != theirs.owner) }
    join(edit rows, member, edit rng)

    // A newcomer who takes the row of a member who has left looks like a correction.
    for place, row in rows {
      if not before.has(row) and before.get(place) is some(was) and not rows.has(was) {
        heirs.push((row, was))
      }
    }

    swap.replace_lists(lists_from(rows))
    for row in rows {
      is_withdrawn = swap.withdrawn.has(code_of(row, rows))
      if withdrawn.has(row) { expect is_withdrawn }
      if is_withdrawn { expect withdrawn.any(it => could_pass_for(row, it, heirs)) }
      for other in rows {
        if other.owner == row.owner { continue }
        is_wanted = swap.lists.would_trade(code_of(row, rows), code_of(other, rows))
        if refused.has((row, other)) { expect not is_wanted }
        expect is_wanted or refused.any(no => {
          could_pass_for(row, no.0, heirs) and could_pass_for(other, no.1, heirs)
        })
      }
    }
  }
}
