// Whether several bikes can all be served from one supply. It's used once for the stems and their
// spacers, and once for the posts, which need no spacers.
import ./handfuls { endless }
import ./job { Count, Length, Mm, Spacers }

// One way to serve a bike: the part at this position in the supply, on this height of spacers.
pub data Way { part: Int, height: Length }

// A bike needs any one of its ways.
pub type Need = List<Way>

pub data Supply { parts: List<Count>, spacers: List<Spacers> }  // each size once, in any order

pub fn can_meet(needs: [Need], supply: Supply) -> Bool {
  var search = Search.new(needs, supply.parts)
  search.can_serve_all(thickest_first(supply.spacers))
}

pub data Choice { way: Int, spacers: List<Spacers> }

// Returns the first of a need's ways that leaves enough for the others, with the fewest spacers
// that do so.
pub fn choose(need: Need, others: [Need], supply: Supply) -> Choice? {
  pile = thickest_first(supply.spacers)
  var searches = Map<Int, Search>()  // by the part that's taken
  for at, way in need {
    if supply.parts[way.part] == 0 { continue }
    edit search = searches.get_or_insert_by(way.part, () => {
      var parts = copy supply.parts
      parts[way.part] -= 1
      Search.new(others, parts)
    })

    tenths_left = handfuls.total_tenths(pile) - way.height.units
    if not search.could_do_with(search.everyone, 0, tenths_left) { continue }
    spacers = handfuls.fewest(pile, way.height, left => search.can_serve_all(left)) else continue
    return Choice { way: at, spacers }
  }

  none
}

fn thickest_first(spacers: [Spacers]) -> List<Spacers> {
  spacers.sorted_by(size => -size.thickness.units)
}

// A set of bikes, with a bit for each.
type Bikes = Int

fn includes(bikes: Bikes, bike: Int) -> Bool { (bikes & (1 << bike)) != 0 }

// The parts are laid in a row, one piece at a time, and are given out from left to right. Any way
// of serving the bikes can be put in that order. So the search never has to remember which pieces
// have gone, but only how far along the row it is.
type Search {
  everyone: Bikes,
  least_fussy_first: List<Int>,
  earlier_twins: List<Bikes>,  // for each bike, those before it with the same need
  row: List<Piece>,
  least: List<List<Int?>>,                              // See least_heights.
  dead_ends: Map<(Bikes, List<Spacers>), Int> = Map(),  // the earliest piece that each failed from
}

// Whom a piece could serve, each with the last piece before it that makes the same offer.
type Piece = Map<Offer, Int?>

data Offer { bike: Int, height: Length }

fn Search.new(needs: [Need], parts: [Count]) -> Search {
  bikes = List.filled_by(needs.size, bike => bike)

  // If there's enough of a part for every bike, the order of serving them doesn't matter. So the
  // row ends with a piece for each bike that stands for all such parts, the fussiest bike's first.
  counts = parts + List<Count>.filled(needs.size, 1)
  var offers = List.filled(counts.size, Set<Offer>())
  for turn, bike in bikes.sorted_by(one => needs[one].size) {
    for way in needs[bike] {
      part = if parts[way.part] >= needs.size { parts.size + turn } else { way.part }
      offers[part].add(Offer { bike, height: way.height })
    }
  }

  var row = List<Piece>(), latest = Map<Offer, Int>()
  for part, count in counts {
    if offers[part].is_empty() { continue }
    for _ in 0..min(count, needs.size) {
      row.push(Map.of(offers[part].keys(), offer => (offer, latest.put(offer, row.size))))
    }
  }

  Search {
    everyone: (1 << needs.size) - 1,
    least_fussy_first: bikes.sorted_by(bike => -needs[bike].size),
    earlier_twins: List.filled_by(needs.size, bike => {
      List.filled_by(bike, other => if needs[other] == needs[bike] { 1 << other } else { 0 }).sum()
    }),
    least: least_heights(row, needs.size),
    row,
  }
}

// For each place in the row and each set of bikes, returns the least that their spacers could add
// up to, in tenths, with the pieces from there on. That's none if those pieces can't serve them.
fn least_heights(row: [Piece], bikes: Int) -> List<List<Int?>> {
  var least = List.filled(row.size + 1, List<Int?>.filled(1 << bikes, none))
  least[row.size][0] = 0
  for piece, offers in reverse row {
    least[piece] = least[piece + 1]
    for bike in 0..bikes {
      lowest = offers
          .filter_map((offer, _) => if offer.bike == bike { offer.height.units } else { none })
          .min()
        else continue
      for others in 0..1 << bikes {
        if includes(others, bike) { continue }
        total = lowest + (least[piece + 1][others] else continue)
        edit known = least[piece][others + (1 << bike)]
        known = min(total, known else total)
      }
    }
  }

  least
}

fn Search.could_do_with(self, waiting: Bikes, from: Int, tenths: i128) -> Bool {
  @least[from][waiting] is some(least) and least <= tenths
}

fn Search.can_serve_all(edit self, pile: [Spacers]) -> Bool { @can_serve(@everyone, 0, pile) }

fn Search.can_serve(edit self, waiting: Bikes, from: Int, pile: [Spacers]) -> Bool {
  if waiting == 0 { return true }
  state = (waiting, copy pile)
  untried = @dead_ends.get(state) else @row.size

  // Most states are solved at the first try, so easier ones are only asked about after that fails.
  // If one fails too, that stops the handfuls as a success would.
  var is_hopeless: Bool? = none
  for move in @moves(waiting, from, untried, handfuls.total_tenths(pile)) {
    useful =
      pile.map(size => if @is_wasted(size, move) { Spacers { ..size, count: 0 } } else { size })
    stopped_at = handfuls.first(useful, move.offer.height, Int.max_value(), unused => {
      left =
        List.filled_by(pile.size, at => if useful[at].count == 0 { pile[at] } else { unused[at] })
      if @can_serve(move.others, move.piece + 1, left) { return true }
      is_hopeless = is_hopeless else @fails_when_easier(waiting, from, pile)
      is_hopeless == true
    })

    if is_hopeless == true { break }
    if stopped_at is not none { return true }
  }

  @dead_ends[state] = min(from, untried)
  false
}

// A spacer is wasted if the piece would serve the bike without it too. That's a move of its own.
fn Search.is_wasted(self, size: Spacers, move: Move) -> Bool {
  height = Length.of(move.offer.height - size.thickness) else return false
  @row[move.piece].has(Offer { ..move.offer, height })
}

// A shortage is often of the thin sizes' total height, or of one or two sizes, and among a few
// bikes. Leaving out the rest of the problem shows it without trying all that they could take.
fn Search.fails_when_easier(edit self, waiting: Bikes, from: Int, pile: [Spacers]) -> Bool {
  if with_thinnest_merged(pile) is some(merged) and not @can_serve(waiting, from, merged) {
    return true
  }

  if @least_fussy_first.first_where(bike => includes(waiting, bike)) is some(bike)
      and not @can_serve(waiting - (1 << bike), from, pile) {
    return true
  }

  var more = copy pile
  edit commonest =
    more.max_by(size => if size.count == endless { 0 } else { size.count }) else return false
  if commonest.count == 0 or commonest.count == endless { return false }
  commonest.count = endless
  not @can_serve(waiting, from, more)
}

// Slices the two thinnest sizes into one that divides both. The slices can make any height that
// those could, but in only one way.
fn with_thinnest_merged(pile: [Spacers]) -> List<Spacers>? {
  [.., thin, thinnest] = pile else return none
  tenths = thin.thickness.units.gcd(thinnest.thickness.units)
  count = Int(min(handfuls.total_tenths([thin, thinnest]) / tenths, endless))
  pile[..pile.size - 2] + [Spacers { thickness: Mm.units(tenths), count }]
}

// Gives a piece to a bike, on some height of spacers, and leaves the others waiting.
data Move { piece: Int, offer: Offer, others: Bikes, least_tenths: Int }

// Returns the moves that could serve all the bikes within `tenths` of spacers, thriftiest first.
fn Search.moves(self, waiting: Bikes, from: Int, until: Int, tenths: i128) -> List<Move> {
  var moves = List<Move>()
  for piece in from..until {
    if not @could_do_with(waiting, piece, tenths) { break }
    for offer, previous in @row[piece] {
      // Twins can swap setups, so they're only served in order.
      if not includes(waiting, offer.bike) or (waiting & @earlier_twins[offer.bike]) != 0 {
        continue
      }

      // An earlier piece that does the same leaves more of the row for the others.
      if previous is some(at) and at >= from { continue }
      others = waiting - (1 << offer.bike)
      least_tenths = offer.height.units + (@least[piece + 1][others] else continue)
      if least_tenths <= tenths { moves.push(Move { piece, offer, others, least_tenths }) }
    }
  }

  moves.sort_by_int(move => move.least_tenths)
  moves
}
