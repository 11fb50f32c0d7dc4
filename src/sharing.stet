// Whether several bikes can all be served from one supply. It's used once for the stems and their
// spacers, and once for the posts, which need no spacers.
import ./bike_set { BikeSet }
import ./handfuls { endless }
import ./job { Count, Length, Mm, Spacers }
import ./row { Row }
import ./rules { height_in_tenths }

// One way to serve a bike: the part at this position in the supply, on this height of spacers.
pub data Way { part: Int, height: Length }

// A bike needs any one of its ways.
pub type Need = List<Way>

pub data Supply { parts: List<Count>, spacers: List<Spacers> }  // each size once, in any order

pub fn can_meet(needs: [Need], supply: Supply) -> Bool {
  var search = Search.new(needs, supply.parts)
  search.can_serve_all(thickest_first(supply.spacers))
}

pub data Choice { way: Int, spacers: List<Spacers> }

// Returns the first of a need's ways that leaves enough for the others, with the fewest spacers
// that do so.
pub fn choose(need: Need, others: [Need], supply: Supply) -> Choice? {
  pile = thickest_first(supply.spacers)
  var searches = Map<Int, Search>()  // by the part that's taken
  for at, way in need {
    if supply.parts[way.part] == 0 { continue }
    edit search = searches.get_or_insert_by(way.part, () => {
      var parts = copy supply.parts
      parts[way.part] -= 1
      Search.new(others, parts)
    })

    tenths_left = height_in_tenths(pile) - way.height.units
    if not search.row.might_serve(search.everyone, 0, tenths_left) { continue }
    spacers = handfuls.fewest(pile, way.height, left => search.can_serve_all(left)) else continue
    return Choice { way: at, spacers }
  }

  none
}

fn thickest_first(spacers: [Spacers]) -> List<Spacers> {
  spacers.sorted_by(size => -size.thickness.units)
}

type Search {
  everyone: BikeSet,
  least_fussy_first: List<Int>,
  row: Row,
  // the earliest piece that each failed from
  dead_ends: Map<(BikeSet, List<Spacers>), Int> = Map(),
}

fn Search.new(needs: [Need], parts: [Count]) -> Search {
  Search {
    everyone: BikeSet.all(needs.size),
    least_fussy_first: least_fussy_first(needs),
    row: Row.new(needs, parts),
  }
}

fn least_fussy_first(needs: [Need]) -> List<Int> {
  List.filled_by(needs.size, bike => bike).sorted_by(bike => -needs[bike].size)
}

fn Search.can_serve_all(edit self, pile: [Spacers]) -> Bool { @can_serve(@everyone, 0, pile) }

fn Search.can_serve(edit self, waiting: BikeSet, from: Int, pile: [Spacers]) -> Bool {
  if waiting.is_empty() { return true }
  state = (waiting, copy pile)
  untried = @dead_ends.get(state) else @row.size()

  // Most states are solved at the first try, so easier ones are only asked about after that fails.
  // If one fails too, that stops the handfuls as a success would.
  var is_hopeless: Bool? = none
  for move in @row.moves(waiting, from, untried, height_in_tenths(pile)) {
    useful = pile.map(size => if @row.is_wasted(size.thickness, move) {
      Spacers { ..size, count: 0 }
    } else {
      size
    })

    stopped_at = handfuls.first(useful, move.offer.height, Int.max_value(), unused => {
      left =
        List.filled_by(pile.size, at => if useful[at].count == 0 { pile[at] } else { unused[at] })
      if @can_serve(waiting.without(move.offer.bike), move.piece + 1, left) { return true }
      is_hopeless = is_hopeless else @fails_when_easier(waiting, from, pile)
      is_hopeless == true
    })

    if is_hopeless == true { break }
    if stopped_at is not none { return true }
  }

  @dead_ends[state] = min(from, untried)
  false
}

// A shortage is often of the thin sizes' total height, or of one or two sizes, and among a few
// bikes. Leaving out the rest of the problem shows it without trying all that they could take.
fn Search.fails_when_easier(edit self, waiting: BikeSet, from: Int, pile: [Spacers]) -> Bool {
  if with_thinnest_merged(pile) is some(merged) and not @can_serve(waiting, from, merged) {
    return true
  }

  if @least_fussy_first.first_where(bike => waiting.has(bike)) is some(bike)
      and not @can_serve(waiting.without(bike), from, pile) {
    return true
  }

  var more = copy pile
  edit commonest =
    more.max_by(size => if size.count == endless { 0 } else { size.count }) else return false
  if commonest.count == 0 or commonest.count == endless { return false }
  commonest.count = endless
  not @can_serve(waiting, from, more)
}

// Slices the two thinnest sizes into one that divides both. The slices can make any height that
// those could, but in only one way.
fn with_thinnest_merged(pile: [Spacers]) -> List<Spacers>? {
  [.., thin, thinnest] = pile else return none
  tenths = thin.thickness.units.gcd(thinnest.thickness.units)
  count = Int(min(height_in_tenths([thin, thinnest]) / tenths, endless))
  pile[..pile.size - 2] + [Spacers { thickness: Mm.units(tenths), count }]
}
