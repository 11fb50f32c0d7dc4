// Whether several bikes can all be served from one supply. It's used once for the stems and their
// spacers, and once for the posts, which need no spacers.
//
// The search gives the next piece of the row (row.stet) to a waiting bike, with a handful of
// spacers (handfuls.stet) from the pile (pile.stet), and goes on with the other bikes. It would try
// every such step, but for these shortcuts. Each one's comment begins "Shortcut:", and says why it
// can't lose a match.
//
//   dead ends               Search.can_serve
//   easier problems         Search.fails_when_easier
//   plentiful parts         lay_out, in row.stet
//   too few spacers in all  Row.might_serve
//   twins                   Row.waits_for_twin
//   repeated offers         is_repeat, in row.stet
//   wasted spacers          Row.is_wasted
//   heights out of reach    Hand.fill
//   thin for thick          Hand.most_worth_taking
import ./bike_set { BikeSet }
import ./handfuls
import ./job { Count, Length, Spacers }
import ./pile { Pile }
import ./row { Move, Row }
import ./rules { height_in_tenths }

// One way to serve a bike: the part at this position in the supply, on this height of spacers.
pub data Way { part: Int, height: Length }

// A bike needs any one of its ways.
pub type Need = List<Way>

pub data Supply { parts: List<Count>, spacers: List<Spacers> }  // each size once, in any order

pub fn can_meet(needs: [Need], supply: Supply) -> Bool {
  var search = Search.new(needs, supply.parts)
  search.can_serve_all(Pile.of(supply.spacers))
}

pub data Choice { way: Int, spacers: List<Spacers> }

// Returns the first of a need's ways that leaves enough for the others, with the fewest spacers
// that do so.
pub fn choose(need: Need, others: [Need], supply: Supply) -> Choice? {
  pile = Pile.of(supply.spacers)
  var searches = Map<Int, Search>()  // by the part that's taken
  for at, way in need {
    if supply.parts[way.part] == 0 { continue }
    edit search = searches.get_or_insert_by(way.part, () => {
      var parts = copy supply.parts
      parts[way.part] -= 1
      Search.new(others, parts)
    })

    tenths_left = height_in_tenths(supply.spacers) - way.height.units
    if not search.row.might_serve(search.everyone, 0, tenths_left) { continue }
    spacers = handfuls.fewest(pile.spacers(), way.height, handful => {
      search.can_serve_all(pile.without(handful))
    }) else continue

    return Choice { way: at, spacers }
  }

  none
}

// The bikes that are still to be served, and the spacers that are left for them.
data Problem { waiting: BikeSet, pile: Pile }

fn Problem.after(self, move: Move, handful: [Spacers]) -> Problem {
  Problem { waiting: @waiting.without(move.offer.bike), pile: @pile.without(handful) }
}

type Search {
  everyone: BikeSet,
  least_fussy_first: List<Int>,
  row: Row,
  dead_ends: Map<Problem, Int> = Map(),  // the earliest piece that each has failed from
}

fn Search.new(needs: [Need], parts: [Count]) -> Search {
  Search {
    everyone: BikeSet.all(needs.size),
    least_fussy_first: least_fussy_first(needs),
    row: Row.new(needs, parts),
  }
}

fn least_fussy_first(needs: [Need]) -> List<Int> {
  List.filled_by(needs.size, bike => bike).sorted_by(bike => -needs[bike].size)
}

fn Search.can_serve_all(edit self, take pile: Pile) -> Bool {
  @can_serve(Problem { waiting: @everyone, pile }, 0)
}

// Whether the waiting bikes can all be served with the pieces at `from` and after.
//
// Shortcut: dead ends. If this problem has failed from some piece, no move with that piece or a
// later one works, so only the pieces before it are left to try.
fn Search.can_serve(edit self, take problem: Problem, from: Int) -> Bool {
  if problem.waiting.is_empty() { return true }
  until = @dead_ends.get(problem) else @row.size()
  if from >= until { return false }
  if @has_working_move(problem, from, until) { return true }
  @dead_ends[problem] = from
  false
}

// Most problems are solved by the first step that can be taken, so the easier ones are only asked
// about once that has failed. It's a dead end by then, so meeting it again costs only a lookup.
fn Search.has_working_move(edit self, problem: Problem, from: Int, until: Int) -> Bool {
  sizes = problem.pile.spacers()
  moves = @row.moves(problem.waiting, from, until, height_in_tenths(sizes))
  for at, move in moves {
    handful = handfuls.first(@useful(sizes, move), move.offer.height, _ => true) else continue
    if @can_serve(problem.after(move, handful), move.piece + 1) { return true }
    if @fails_when_easier(problem, from) { return false }
    return moves[at..].any(next => @works(problem, next, @useful(sizes, next)))
  }

  false
}

fn Search.useful(self, sizes: [Spacers], move: Move) -> List<Spacers> {
  sizes.filter(size => not @row.is_wasted(size.thickness, move))
}

// Whether a move, with some handful of these sizes, leaves enough for the other bikes.
fn Search.works(edit self, problem: Problem, move: Move, sizes: List<Spacers>) -> Bool {
  found = handfuls.first(sizes, move.offer.height, handful => {
    @can_serve(problem.after(move, handful), move.piece + 1)
  })

  found is not none
}

// Shortcut: easier problems. Whatever solves a problem solves each of these too, so if one of them
// fails, so does it. Each leaves out a part of the problem that may have no bearing on a shortage,
// and so shows that shortage without trying all the ways of doing that part.
fn Search.fails_when_easier(edit self, problem: Problem, from: Int) -> Bool {
  @is_unsolvable(problem.with_thinnest_merged(), from)
    or @is_unsolvable(problem.without_least_fussy(@least_fussy_first), from)
    or @is_unsolvable(problem.with_commonest_unlimited(), from)
}

fn Search.is_unsolvable(edit self, take easier: Problem?, from: Int) -> Bool {
  problem = easier else return false
  not @can_serve(problem, from)
}

// This shows a shortage of the thin sizes' total height.
fn Problem.with_thinnest_merged(self) -> Problem? {
  Problem { waiting: @waiting, pile: try @pile.with_thinnest_merged() }
}

// This shows a shortage among a few fussy bikes.
fn Problem.without_least_fussy(self, least_fussy_first: [Int]) -> Problem? {
  bike = try least_fussy_first.first_where(one => @waiting.has(one))
  Problem { waiting: @waiting.without(bike), pile: @pile }
}

// This shows a shortage of one or two scarce sizes.
fn Problem.with_commonest_unlimited(self) -> Problem? {
  Problem { waiting: @waiting, pile: try @pile.with_commonest_unlimited() }
}
