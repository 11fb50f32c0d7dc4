// Whether several bikes can all be served from one supply. It's used once for the stems and their
// spacers, and once for the posts, which need no spacers.
import ./bike_set { BikeSet }
import ./handfuls
import ./job { Count, Length, Spacers }
import ./pile { Pile }
import ./row { Row }
import ./rules { height_in_tenths }

// One way to serve a bike: the part at this position in the supply, on this height of spacers.
pub data Way { part: Int, height: Length }

// A bike needs any one of its ways.
pub type Need = List<Way>

pub data Supply { parts: List<Count>, spacers: List<Spacers> }  // each size once, in any order

pub fn can_meet(needs: [Need], supply: Supply) -> Bool {
  var search = Search.new(needs, supply.parts)
  search.can_serve_all(Pile.of(supply.spacers))
}

pub data Choice { way: Int, spacers: List<Spacers> }

// Returns the first of a need's ways that leaves enough for the others, with the fewest spacers
// that do so.
pub fn choose(need: Need, others: [Need], supply: Supply) -> Choice? {
  pile = Pile.of(supply.spacers)
  var searches = Map<Int, Search>()  // by the part that's taken
  for at, way in need {
    if supply.parts[way.part] == 0 { continue }
    edit search = searches.get_or_insert_by(way.part, () => {
      var parts = copy supply.parts
      parts[way.part] -= 1
      Search.new(others, parts)
    })

    tenths_left = height_in_tenths(supply.spacers) - way.height.units
    if not search.row.might_serve(search.everyone, 0, tenths_left) { continue }
    spacers = handfuls.fewest(pile.spacers(), way.height, handful => {
      search.can_serve_all(pile.without(handful))
    }) else continue

    return Choice { way: at, spacers }
  }

  none
}

type Search {
  everyone: BikeSet,
  least_fussy_first: List<Int>,
  row: Row,
  // the earliest piece that each failed from
  dead_ends: Map<(BikeSet, Pile), Int> = Map(),
}

fn Search.new(needs: [Need], parts: [Count]) -> Search {
  Search {
    everyone: BikeSet.all(needs.size),
    least_fussy_first: least_fussy_first(needs),
    row: Row.new(needs, parts),
  }
}

fn least_fussy_first(needs: [Need]) -> List<Int> {
  List.filled_by(needs.size, bike => bike).sorted_by(bike => -needs[bike].size)
}

fn Search.can_serve_all(edit self, pile: Pile) -> Bool { @can_serve(@everyone, 0, pile) }

fn Search.can_serve(edit self, waiting: BikeSet, from: Int, pile: Pile) -> Bool {
  if waiting.is_empty() { return true }
  state = (waiting, copy pile)
  untried = @dead_ends.get(state) else @row.size()

  // Most states are solved at the first try, so easier ones are only asked about after that fails.
  // If one fails too, that stops the handfuls as a success would.
  var is_hopeless: Bool? = none
  sizes = pile.spacers()
  for move in @row.moves(waiting, from, untried, height_in_tenths(sizes)) {
    useful = sizes.filter(size => not @row.is_wasted(size.thickness, move))
    stopped_at = handfuls.first(useful, move.offer.height, Int.max_value(), handful => {
      if @can_serve(waiting.without(move.offer.bike), move.piece + 1, pile.without(handful)) {
        return true
      }

      is_hopeless = is_hopeless else @fails_when_easier(waiting, from, pile)
      is_hopeless == true
    })

    if is_hopeless == true { break }
    if stopped_at is not none { return true }
  }

  @dead_ends[state] = min(from, untried)
  false
}

// A shortage is often of the thin sizes' total height, or of one or two sizes, and among a few
// bikes. Leaving out the rest of the problem shows it without trying all that they could take.
fn Search.fails_when_easier(edit self, waiting: BikeSet, from: Int, pile: Pile) -> Bool {
  if pile.with_thinnest_merged() is some(merged) and not @can_serve(waiting, from, merged) {
    return true
  }

  if @least_fussy_first.first_where(bike => waiting.has(bike)) is some(bike)
      and not @can_serve(waiting.without(bike), from, pile) {
    return true
  }

  pile.with_commonest_unlimited() is some(more) and not @can_serve(waiting, from, more)
}
