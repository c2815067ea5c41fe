// Looks for better territories by simulated annealing, a short round at a time.
//
// A trade's cost is what it adds to the squared workloads, plus a price for each account that it
// moves. A pass begins with a high price, so the moves that do the most good are made first. Each
// stage then lowers the price, or raises it if the allowance is spent or the workloads are even.
// Every few stages, it also looks for work that lies beyond districts with no hours.
import random { Rng }
import ./board { Board, Trade, district_charge }
import ./crossing { Tails }
import ./plan { Plan, Score }
import ./scenario { Scenario }
import ./trips { TripLimit }

const stages_per_pass = 100
const stages_between_crossings = 10
const fruitless_passes_to_settle = 8
const effort_per_round = 2_000_000  // some tens of milliseconds

pub type Search { rng: Rng, pass: Pass? = none, passes: Size = 0, fruitless_passes: Size = 0 }

type Pass {
  owners: List<Size>,
  price: F64,
  heat: F64,     // how many accounts' worth of cost a trade typically gets away with, at first
  sweeps: Size,  // how often a stage tries each border district
  stage: Size = 0,
  tries: Size = 0,  // in this stage
  tails: Tails = Tails(),
}

pub fn Search.new(seed: Int) -> Search { Search { rng: random.new(seed) } }

// Whether the search has stopped finding anything better.
pub fn Search.is_settled(self) -> Bool { @fruitless_passes >= fruitless_passes_to_settle }

// Abandons the pass in progress if it has given a newly pinned district to someone else.
pub fn Search.respect_pin(edit self, district: Size, person: Size) {
  if @pass is some(pass) and pass.owners[district] != person { @pass = none }
}

// Begins again with quick passes, for when the best plan or a limit has been replaced.
pub fn Search.start_over(edit self) { self = Search { rng: @rng } }

// Abandons the pass in progress, and counts as settled until it starts over.
pub fn Search.rest(edit self) {
  self = Search { rng: @rng, fruitless_passes: fruitless_passes_to_settle }
}

// Runs one round, and returns owners that score better than `best`, if it comes across any.
pub fn Search.advance(
  edit self,
  scenario: Scenario,
  pins: [Size?],
  limits: [TripLimit?],
  best: Plan,
) -> List<Size>? {
  var pass = @pass.take() else @begin_pass(scenario, best)
  var board = Board(scenario, pins, limits, pass.owners)
  var record = Record { owners: pass.owners, score: best.score(scenario) }
  while pass.stage < stages_per_pass and board.effort() < effort_per_round {
    if pass.choose_trade(edit board, edit @rng, scenario.max_accounts_moved) is some(trade) {
      board.apply(trade)
      record.update(board, trade.districts)
    }

    pass.count_try(board, scenario.max_accounts_moved)
    if pass.tries == 0 and pass.stage % stages_between_crossings == 0 {
      crossing.cross_empty_land(edit board, pass.crossing_price(), edit @rng, (crossed, traded) => {
        record.update(crossed, traded)
      })
    }
  }

  if pass.stage < stages_per_pass {
    pass.owners = board.owners
    @pass = pass
  } else {
    @passes += 1
    @fruitless_passes += 1
  }

  if record.score == best.score(scenario) { return none }
  @fruitless_passes = 0
  record.owners
}

// The first passes are quick, so that proposals come early. Later ones are more thorough, and vary
// in how far they stray from the best plan.
fn Search.begin_pass(edit self, scenario: Scenario, best: Plan) -> Pass {
  count = F64(scenario.districts.size)
  mean_hours = F64(best.workloads.sum()) / count
  mean_charge = F64(scenario.districts.sum(district => district.accounts)) / count + district_charge
  gap = F64(best.imbalance().units) + mean_hours
  Pass {
    owners: best.owners,
    price: (1.0 + 4.0 * mean_hours * gap) / mean_charge,
    heat: mean_charge * [0.1, 0.2, 0.4, 1.6][@passes % 4],
    sweeps: 2 << min(@passes, 4),
  }
}

// Picks a trade at random, and returns it if it's cheap enough and fits the allowance.
fn Pass.choose_trade(edit self, edit board: Board, edit rng: Rng, allowance: Size) -> Trade? {
  (district, to) = try board.pick(edit rng)
  from = board.owners[district]
  temperature = @price * @heat * F64(stages_per_pass - @stage) / F64(stages_per_pass)
  tolerance = -temperature * (1.0 - rng.float()).ln()

  // Finding what would be cut off is the slow part, so usually skip it if the district alone costs
  // too much.
  looks_costly = board.cost(from, to, board.effect_of([district], to), @price) > tolerance
  if looks_costly and rng.below(32) > 0 { return none }

  trade = try @tails.offer(edit board, district, to, edit rng)
  if board.accounts_moved + trade.effect.accounts_moved > allowance { return none }
  if board.cost(from, to, trade.effect, @price) > tolerance { return none }
  trade
}

// It falls to nothing by the end of the pass, so that no way is too long for the allowance to buy.
fn Pass.crossing_price(self) -> F64 {
  @price * F64(stages_per_pass - @stage) / F64(stages_per_pass)
}

fn Pass.count_try(edit self, board: Board, allowance: Size) {
  @tries += 1
  if @tries < @sweeps * board.border_size() { return }

  @stage += 1
  @tries = 0
  is_nearly_spent = F64(board.accounts_moved) >= 0.98 * F64(allowance)
  @price *= if is_nearly_spent or board.is_even() { 1.1 } else { 0.85 }
}

// The best owners that a round has seen. Listing what has changed since saves copying them all at
// each improvement.
type Record { owners: List<Size>, score: Score, changed_since: List<Size> = [] }

fn Record.update(edit self, board: Board, traded: [Size]) {
  @changed_since.extend(traded)
  score = board.score()
  if score >= @score { return }

  @score = score
  while @changed_since.pop() is some(district) { @owners[district] = board.owners[district] }
}
