// The garments on offer, as a graph in which to look for circles. A garment is known here by its
// position in `codes`, and a member by their position in the lists.
import random { Rng }
import ./lists { Lists }

pub const max_circle_size = 6

pub type CircleSize = Int where 2 <= it <= max_circle_size

// A few members who accept all of each other's garments make a vast number of paths that only fail
// by coming to someone twice. So one hunt gives up after this many steps.
const max_steps = 5000

const out_of_reach = u8(max_circle_size)

pub type Market {
  pub readonly codes: List<Text>,
  pub readonly owners: List<Size>,
  takers: List<List<Size>>,   // These are the garments that would be given for each garment.
  distances: List<List<u8>>,  // `distances[a][b]` is the fewest trades that lead from b to a.
}

pub fn Market.new(lists: Lists, take codes: List<Text>) -> Market {
  positions = positions_of(codes)
  members = positions_of(lists.addresses.keys())
  owners = codes.map(code => members[lists.garments[code].owner])
  wishes =
    codes.map(code => lists.garments[code].accepts.filter_map(wanted => positions.get(wanted)))

  var takers = List.filled(codes.size, List<Size>())
  for garment, wanted in wishes {
    for other in wanted { takers[other].push(garment) }
  }

  distances = List.filled_by(codes.size, garment => distances_to(garment, wishes))
  Market { codes, owners, takers, distances }
}

fn positions_of(names: [Text]) -> Map<Text, Size> {
  var positions = Map<Text, Size>()
  for position, name in names { positions[name] = position }
  positions
}

fn distances_to(goal: Size, wishes: [List<Size>]) -> List<u8> {
  var distances = List.filled(wishes.size, out_of_reach), frontier: List<Size> = [goal]
  distances[goal] = 0
  for distance in 1..out_of_reach {
    for garment in replace(edit frontier, []) {
      for wanted in wishes[garment] {
        if distances[wanted] != out_of_reach { continue }
        distances[wanted] = distance
        frontier.push(wanted)
      }
    }
  }

  distances
}

// A scout decides which way each hunt turns, and counts the garments that all of them look at.
pub data Scout { rng: Rng, looks: Int = 0 }

pub fn Scout.new(seed: Int) -> Scout { Scout { rng: random.new(seed) } }

// Returns a random circle of exactly `size` garments that begins with `start`. At most `max_taken`
// of the others may be ones that `is_taken` marks.
pub fn Market.find_circle(
  self,
  start: Size,
  size: Int,
  is_taken: [Bool],
  max_taken: Int,
  edit scout: Scout,
) -> List<Size>? {
  var hunt = Hunt { path: [start], size }
  if @complete(edit hunt, is_taken, max_taken, edit scout) { hunt.path } else { none }
}

type Hunt { path: List<Size>, size: Int, steps_left: Int = max_steps }

// Extends the path until it's a circle. If it can't, it leaves the path as it was and returns
// false.
fn Market.complete(
  self,
  edit hunt: Hunt,
  is_taken: [Bool],
  max_taken: Int,
  edit scout: Scout,
) -> Bool {
  trades_left = hunt.size - hunt.path.size
  if trades_left == 0 { return true }

  takers = @takers[hunt.path[hunt.path.size - 1]]
  if takers.is_empty() { return false }
  distances = @distances[hunt.path[0]]
  offset = scout.rng.below(takers.size)
  for turn in 0..takers.size {
    scout.looks += 1
    next = takers[(offset + turn) % takers.size]
    if distances[next] > trades_left or (is_taken[next] and max_taken == 0) { continue }
    if hunt.steps_left == 0 { return false }
    hunt.steps_left -= 1
    if hunt.path.any(garment => @owners[garment] == @owners[next]) { continue }

    hunt.path.push(next)
    if @complete(edit hunt, is_taken, max_taken - Int(is_taken[next]), edit scout) { return true }
    hunt.path.pop()
  }

  false
}
