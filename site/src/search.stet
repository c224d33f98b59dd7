// Chooses circles among the garments that aren't asked, locked or withdrawn. Finding the very best
// choice is NP-hard, so this improves a plan by trial and error. It's trusted with none of the
// swap's rules, since `Swap.set_proposals` takes only the circles that keep them.
import ./market { CircleSize, Market, Scout }
import ./plan { Plan, Score }
import ./swap { Swap }

const rounds = 8
const moves_per_garment = 25
const min_moves = 500

// Moves are costly where members accept nearly everything, so a round's work is limited too.
const max_looks = 15_000_000

// A move is kept if the plan is no worse than it was this many moves ago, which lets the search
// climb out of a dead end. That's known as late acceptance.
const memory = 20

pub fn search(swap: Swap, longest: CircleSize, seed: Int) -> List<List<Text>> {
  market = Market(swap.lists, swap.open_codes().sorted())
  if market.codes.is_empty() { return [] }

  plan = first_plan(swap, market, longest)
  var searcher = Searcher { market, longest, scout: Scout(seed), plan }
  _ = searcher.fill(List.filled_by(market.codes.size, garment => garment))
  var best = copy searcher.plan
  for _ in 0..rounds { searcher.run_round(edit best) }

  best.circles().map(circle => circle.map(garment => market.codes[garment]))
}

// Starting from what's already proposed means that searching again never makes things worse.
fn first_plan(swap: Swap, market: Market, longest: CircleSize) -> Plan {
  var trade_counts = Map.of(swap.lists.addresses.keys(), name => (name, 0))
  var proposals = List<List<Size>>()
  for _, circle in swap.circles {
    if circle.is_held() {
      for code in circle.codes { trade_counts[swap.lists.garments[code].owner] += 1 }
    } else if circle.codes.size <= longest {
      proposals.push(circle.codes.filter_map(code => market.codes.find(code)))
    }
  }

  Plan(market.owners, trade_counts.values(), proposals)
}

type Searcher { market: Market, longest: CircleSize, scout: Scout, plan: Plan }

fn Searcher.run_round(edit self, edit best: Plan) {
  @plan = best
  @scout.looks = 0
  var earlier = List.filled(memory, Score {})
  for move in 0..max(min_moves, moves_per_garment * @market.codes.size) {
    if @scout.looks > max_looks { break }
    @try_move(min(earlier[move % memory], @plan.score))
    earlier[move % memory] = @plan.score
    if @plan.score > best.score { best = copy @plan }
  }
}

// Forces a random circle into the plan, and makes what it can of the garments that this displaces.
// It takes all of that back if the score ends up below `floor`.
fn Searcher.try_move(edit self, floor: Score) {
  forced = @random_circle() else return
  var displaced = List<List<Size>>()
  for garment in forced {
    if not @plan.is_taken[garment] { continue }
    circle = @plan.circle_from(garment)
    @plan.remove(circle)
    displaced.push(circle)
  }

  @plan.add(forced)
  added = @fill(displaced.flat_map(circle => circle))
  if @plan.score >= floor { return }

  @plan.remove(forced)
  for circle in added { @plan.remove(circle) }
  for circle in displaced { @plan.add(circle) }
}

fn Searcher.random_circle(edit self) -> List<Size>? {
  start = @scout.rng.below(@market.codes.size)
  size = 2 + @scout.rng.below(@longest - 1)
  max_taken = @scout.rng.below(size)
  @market.find_circle(start, size, @plan.is_taken, max_taken, edit @scout)
}

// Adds circles through these garments until no more fit, shortest first, and returns them.
fn Searcher.fill(edit self, take garments: List<Size>) -> List<List<Size>> {
  @scout.rng.shuffle(edit garments)
  var added = List<List<Size>>()
  for size in 2..=@longest {
    for garment in garments {
      if @plan.is_taken[garment] { continue }
      circle = @market.find_circle(garment, size, @plan.is_taken, 0, edit @scout) else continue
      @plan.add(circle)
      added.push(circle)
    }
  }

  added
}
