// The circles that a search has chosen so far, and how good they are. Garments and members are
// numbered as they are in the Market.

// Scores compare field by field, so this is the order of the search's priorities.
pub data Score {
  members: Int = 0,   // Most of all, members should have at least one trade.
  circles: Int = 0,   // Then two short circles are better than one long one.
  brevity: Int = 0,   // This is minus the number of garments, so a short circle beats a longer one.
  familiar: Int = 0,  // On a tie, keep the trades that the organizer has already seen.
}

pub Score is Ordered

pub type Plan {
  pub readonly score: Score,
  pub readonly is_taken: List<Bool>,
  goes_to: List<Size>,   // For a garment that's taken, this is the next one in its circle.
  went_to: List<Size?>,  // This is the same for the proposals that the search began with.
  owners: List<Size>,
  trade_counts: List<Int>,
}

// `trade_counts` says how many asked or locked trades each member has.
pub fn Plan.new(
  take owners: List<Size>,
  take trade_counts: List<Int>,
  proposals: [List<Size>],
) -> Plan {
  size = owners.size
  var plan = Plan {
    score: Score {},
    is_taken: List.filled(size, false),
    goes_to: List.filled(size, 0),
    went_to: List.filled(size, none),
    owners,
    trade_counts,
  }

  for circle in proposals {
    for place, garment in circle { plan.went_to[garment] = circle[(place + 1) % circle.size] }
    plan.add(circle)
  }

  plan
}

pub fn Plan.add(edit self, circle: [Size]) { @tally(circle, 1) }
pub fn Plan.remove(edit self, circle: [Size]) { @tally(circle, -1) }

fn Plan.tally(edit self, circle: [Size], change: Int) {
  @score.circles += change
  @score.brevity -= change * circle.size
  for place, garment in circle {
    @is_taken[garment] = change > 0
    @goes_to[garment] = circle[(place + 1) % circle.size]
    if @went_to[garment] == @goes_to[garment] { @score.familiar += change }

    before = @trade_counts[@owners[garment]]
    @trade_counts[@owners[garment]] = before + change
    @score.members += Int(before + change > 0) - Int(before > 0)
  }
}

pub fn Plan.circle_from(self, start: Size) -> List<Size> {
  var circle: List<Size> = [start], garment = @goes_to[start]
  while garment != start {
    circle.push(garment)
    garment = @goes_to[garment]
  }

  circle
}

// Returns the circles with the shortest first. Each begins with its lowest garment.
pub fn Plan.circles(self) -> List<List<Size>> {
  var circles = List<List<Size>>()
  for garment, is_taken in @is_taken {
    if not is_taken { continue }
    circle = @circle_from(garment)
    if circle.min() == garment { circles.push(circle) }
  }

  circles.sorted_by(circle => circle.size)
}
