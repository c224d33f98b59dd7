import json
import random { Rng }
import ./helpers { random_lists }
import ./lists { Wish }

// The organizer's own tally, which follows the rules for loops and hints in README.md. It learns
// from the swap only which loops have been proposed, and who is in them.
data Line {
  members: List<Text>,
  codes: List<Text>,
  is_asked: Bool,
  is_locked: Bool,
  yeses: List<Text>,
}

data Tally {
  lines: Map<Int, Line> = Map(),
  to_tell: List<(Int, Text, List<Text>)> = [],
  refused: List<(Text, Text)> = [],
}

fn Tally.strike(edit self, number: Int, why: Str) {
  line = @lines.swap_remove(number) else return
  if line.is_asked or line.is_locked { @to_tell.push((number, why, line.members)) }
}

// In place of a search, this proposes about half of the pairs and threes that the lists allow.
fn propose_some(edit swap: Swap, edit tally: Tally, edit rng: Rng) {
  var found = List<List<Text>>()
  for first, garment in swap.lists.garments {
    for last in garment.accepts {
      found.push([first, last])
      for middle in swap.lists.garments[last].accepts { found.push([first, middle, last]) }
    }
  }

  found.retain(_ => rng.below(2) == 0)
  rng.shuffle(edit found)
  swap.set_proposals(found)
  tally.lines.retain((_, line) => line.is_asked or line.is_locked or found.has(line.codes))
  for number, circle in swap.circles {
    if tally.lines.has(number) { continue }
    members = circle.codes.map(code => swap.lists.garments[code].owner)
    tally.lines[number] = Line {
      members,
      codes: circle.codes,
      is_asked: false,
      is_locked: false,
      yeses: [],
    }
  }
}

// Tries each other garment for one, whether or not it's a hint, until one is taken up.
fn take_up_a_hint(edit swap: Swap, edit tally: Tally, edit rng: Rng) {
  garments = copy swap.lists.garments
  code = garments.keys()[rng.below(garments.size)]
  for hinted, theirs in garments {
    codes: List<Text> = [code, hinted]
    members = codes.map(it => garments[it].owner)
    is_hint = theirs.accepts.has(code)
      and not garments[code].accepts.has(hinted)
      and members[0] != members[1]
      and not tally.refused.has((code, hinted))
      and not codes.any(it => swap.withdrawn.has(it))
      and tally.lines.all((_, line) => not codes.any(it => line.codes.has(it)))

    expect swap.take_up_hint(code, hinted) == is_hint
    if not is_hint { continue }
    number = swap.circle_with(code) else panic("the pair was made")
    tally.lines[number] = Line {
      members,
      codes,
      is_asked: true,
      is_locked: false,
      yeses: [members[0]],
    }

    return
  }
}

fn take_step(edit swap: Swap, edit tally: Tally, edit rng: Rng) {
  number = tally.lines.keys()[rng.below(tally.lines.size)]
  var line = copy tally.lines[number]
  place = rng.below(line.codes.size)
  (code, member) = (copy line.codes[place], copy line.members[place])
  var ending: Text? = none
  match rng.below(16) {
    0 => {
      swap.mark_asked([number])
      if not line.is_locked { line.is_asked = true }
    }
    1 | 2 => {
      line.is_locked = not line.is_locked
      swap.set_locked(number, line.is_locked)
    }
    3 | 4 => {
      swap.take_back_yes(number, code)
      if not line.is_locked { line.yeses.retain(name => name != member) }
    }
    5 => {
      swap.call_off(number)
      if line.is_asked and not line.is_locked { ending = "called off" }
    }
    6 => {
      received = line.codes[(place + line.codes.size - 1) % line.codes.size]
      _ = swap.record_no(Wish { given: code, received })
      if not line.is_locked {
        ending = "no for {code}"
        tally.refused.push((code, received))
      }
    }
    7 => {
      swap.withdraw(code)
      ending = "{code} withdrawn"
    }
    8 => {
      var lists = copy swap.lists
      lists.garments[code].title += ", mended"
      swap.replace_lists(lists)
      ending = "new lists"
    }
    else => {
      swap.record_yes(number, code)
      if not line.is_locked and not line.yeses.has(member) {
        line.yeses.push(member)
        line.is_asked = true
        line.is_locked = line.yeses.size == line.members.size
      }
    }
  }

  tally.lines[number] = line
  if ending is some(why) { tally.strike(number, why) }
}

fn compare(swap: Swap, tally: Tally) {
  expect swap.circles.keys().sorted() == tally.lines.keys().sorted()
  var owed = List<(Text, Int)>()
  for number, line in tally.lines {
    stage = if line.is_locked { "Locked" } else if line.is_asked { "Asked" } else { "Proposed" }
    expect swap.circles[number].stage().label == stage
    expect swap.circles[number].yeses.size == line.yeses.size
    for member in line.members {
      if stage == "Asked" and not line.yeses.has(member) { owed.push((member, number)) }
    }
  }

  waiting_for = members_to_wait_for(swap)
  expect waiting_for.size == Set.of(owed.map(it => it.0)).size
  expect waiting_for.flat_map(it => it.parcels.map(parcel => (it.member, parcel.circle_number)))
    == owed.sorted()
  expect tally.to_tell == swap.to_tell.map(entry => {
    why: Text = match entry.reason {
      :no(code) => "no for {code}"
      :withdrawal(code) => "{code} withdrawn"
      :new_lists => "new lists"
      :called_off => "called off"
    }

    (entry.number, why, entry.garments.map(garment => garment.owner))
  })
}

test "each loop's stage, Waiting for and To tell match a tally that's kept by hand" (seed: u32) {
  set_time_limit(120s)
  var rng = random.new(seed), tally = Tally {}
  var swap = Swap(random_lists(seed, 6, 14, 4))
  for _ in 0..48 {
    match rng.below(14) {
      0 => swap = json.decode<Swap>(json.encode(swap))
      1 if not tally.to_tell.is_empty() => {
        swap.mark_told(tally.to_tell.remove(rng.below(tally.to_tell.size)).0)
      }
      2..=9 if not tally.lines.is_empty() => take_step(edit swap, edit tally, edit rng)
      10 | 11 => take_up_a_hint(edit swap, edit tally, edit rng)
      else => propose_some(edit swap, edit tally, edit rng)
    }

    compare(swap, tally)
  }
}
