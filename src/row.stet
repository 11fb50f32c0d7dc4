// The order in which sharing.stet gives out stems or posts, and the moves that are worth trying.
//
// The parts are laid in a row, one piece at a time, and are given out from left to right. Any way
// of serving the bikes can be put in that order. So the search never has to remember which pieces
// have gone, but only how far along the row it is.
import ./bike_set { BikeSet }
import ./job { Count, Length, Thickness }
import ./sharing { Need }

pub type Row {
  pieces: List<Piece>,
  earlier_twins: List<BikeSet>,    // for each bike
  least_tenths: List<List<Int?>>,  // by position in the row, and then by set of bikes
}

// A piece's offer to serve a bike, on this height of spacers.
pub data Offer { bike: Int, height: Length }

// All that a piece offers, each with the position of the last piece before it that offers the same.
type Piece = Map<Offer, Int?>

pub fn Row.new(needs: [Need], parts: [Count]) -> Row {
  pieces = lay_out(needs, parts)
  Row {
    earlier_twins: List.filled_by(needs.size, bike => earlier_twins(needs, bike)),
    least_tenths: least_tenths(pieces, needs.size),
    pieces,
  }
}

pub fn Row.size(self) -> Int { @pieces.size }

// Shortcut: plentiful parts. If there's enough of a part for every bike, no bike's taking it can
// hurt another, so it doesn't matter in what order they do. Such parts are left out of the row,
// which ends instead with one piece for each bike that stands for them all.
fn lay_out(needs: [Need], parts: [Count]) -> List<Piece> {
  var of_part = List.filled(parts.size, Set<Offer>())
  var of_plentiful = List.filled(needs.size, Set<Offer>())
  for turn, bike in fussiest_first(needs) {
    for way in needs[bike] {
      offer = Offer { bike, height: way.height }
      if parts[way.part] >= needs.size {
        of_plentiful[turn].add(offer)
      } else {
        of_part[way.part].add(offer)
      }
    }
  }

  var pieces = List<Piece>(), latest = Map<Offer, Int>()
  for part, offers in of_part { add_pieces(edit pieces, edit latest, offers, parts[part]) }
  for offers in of_plentiful { add_pieces(edit pieces, edit latest, offers, 1) }
  pieces
}

// `latest` has the position of the last piece so far that makes each offer.
fn add_pieces(
  edit pieces: List<Piece>,
  edit latest: Map<Offer, Int>,
  offers: Set<Offer>,
  count: Count,
) {
  if offers.is_empty() { return }
  for _ in 0..count {
    pieces.push(Map.of(offers.keys(), offer => (offer, latest.put(offer, pieces.size))))
  }
}

// A bike with fewer ways fails sooner. The sort has to be stable: twins are only served in order,
// so the earlier twin's piece has to come first.
fn fussiest_first(needs: [Need]) -> List<Int> {
  List.filled_by(needs.size, bike => bike).sorted_by(bike => needs[bike].size)
}

// Twins are bikes with the same need.
fn earlier_twins(needs: [Need], bike: Int) -> BikeSet {
  var twins = BikeSet.empty()
  for other in 0..bike {
    if needs[other] == needs[bike] { twins = twins.plus(other) }
  }

  twins
}

// For each position in the row and each set of bikes, returns the least that their spacers could
// add up to with the pieces from there on. That's none if those pieces can't serve them all.
fn least_tenths(pieces: [Piece], bikes: Int) -> List<List<Int?>> {
  sets = bike_set.every_set(bikes)
  var least = List.filled(pieces.size + 1, List<Int?>.filled(sets.size, none))
  least[pieces.size][BikeSet.empty().bits] = 0
  for at, piece in reverse pieces {
    least[at] = least[at + 1]
    for bike in 0..bikes {
      lowest = lowest_offer(piece, bike) else continue
      for others in sets {
        if others.has(bike) { continue }
        total = lowest + (least[at + 1][others.bits] else continue)
        edit known = least[at][others.plus(bike).bits]
        known = min(total, known else total)
      }
    }
  }

  least
}

fn lowest_offer(piece: Piece, bike: Int) -> Int? {
  piece.filter_map((offer, _) => if offer.bike == bike { offer.height.units } else { none }).min()
}

// Shortcut: too few spacers in all. Whatever sizes they take, the bikes need at least the height
// that least_tenths gives. So if this is false, they can't be served from `tenths` of spacers.
pub fn Row.might_serve(self, bikes: BikeSet, from: Int, tenths: i128) -> Bool {
  @least_tenths[from][bikes.bits] is some(least) and least <= tenths
}

// Gives a piece to a bike. `least_tenths` is the least that it and the others could then use.
pub data Move { piece: Int, offer: Offer, least_tenths: Int }

// Returns the moves with the pieces in `from..until` that might serve all the waiting bikes from
// `tenths` of spacers. The thriftiest come first, since they're the likeliest to work.
pub fn Row.moves(self, waiting: BikeSet, from: Int, until: Int, tenths: i128) -> List<Move> {
  var moves = List<Move>()
  for piece in from..until {
    if not @might_serve(waiting, piece, tenths) { break }
    for offer, previous in @pieces[piece] {
      if not waiting.has(offer.bike) { continue }
      if @waits_for_twin(offer.bike, waiting) or is_repeat(previous, from) { continue }
      for_others = @least_tenths[piece + 1][waiting.without(offer.bike).bits] else continue
      least_tenths = offer.height.units + for_others
      if least_tenths <= tenths { moves.push(Move { piece, offer, least_tenths }) }
    }
  }

  moves.sort_by_int(move => move.least_tenths)
  moves
}

// Shortcut: twins. They can swap setups, so it's enough to serve the earlier one first.
fn Row.waits_for_twin(self, bike: Int, waiting: BikeSet) -> Bool {
  waiting.overlaps(@earlier_twins[bike])
}

// Shortcut: repeated offers. If an earlier piece that's still free makes the same offer, taking
// that one uses the same spacers, and leaves more of the row for the other bikes.
fn is_repeat(previous: Int?, from: Int) -> Bool { previous is some(piece) and piece >= from }

// Shortcut: wasted spacers. If the piece would also serve the bike one such spacer lower, then any
// handful with that spacer does as well without it, and leaves more. The lower height is a move of
// its own.
pub fn Row.is_wasted(self, thickness: Thickness, move: Move) -> Bool {
  height = Length.of(move.offer.height - thickness) else return false
  @pieces[move.piece].has(Offer { ..move.offer, height })
}
