// Whether several bikes can all be served from one supply. It's used once for the stems and their
// spacers, and once for the posts, which need no spacers.
import ./handfuls
import ./job { Count, Length, Spacers }

// One way to serve a bike: the part at this position in the supply, on this height of spacers.
pub data Way { part: Int, height: Length }

// A bike needs any one of its ways.
pub type Need = List<Way>

pub data Supply { parts: List<Count>, spacers: List<Spacers> }  // each size once, in any order

pub fn can_meet(needs: [Need], supply: Supply) -> Bool {
  var search = Search.new(needs, supply.parts)
  search.can_serve_all(thickest_first(supply.spacers))
}

pub data Choice { way: Int, spacers: List<Spacers> }

// Returns the first of a need's ways that leaves enough for the others, with the fewest spacers
// that do so.
pub fn choose(need: Need, others: [Need], supply: Supply) -> Choice? {
  pile = thickest_first(supply.spacers)
  var searches = Map<Int, Search>()  // by the part that's taken
  for at, way in need {
    if supply.parts[way.part] == 0 { continue }
    edit search = searches.get_or_insert_by(way.part, () => {
      var parts = copy supply.parts
      parts[way.part] -= 1
      Search.new(others, parts)
    })

    spacers = handfuls.fewest(pile, way.height, left => search.can_serve_all(left)) else continue
    return Choice { way: at, spacers }
  }

  none
}

fn thickest_first(spacers: [Spacers]) -> List<Spacers> {
  spacers.sorted_by(size => -size.thickness.units)
}

// A set of bikes, with a bit for each.
type Bikes = Int

// The parts are laid in a row, one piece at a time, and are given out from left to right. Any way
// of serving the bikes can be put in that order. So the search never has to remember which pieces
// have gone, but only how far along the row it is.
type Search {
  everyone: Bikes,
  row: List<List<Offer>>,                               // for each piece, whom it could serve
  dead_ends: Map<(Bikes, List<Spacers>), Int> = Map(),  // the earliest piece that each failed from
}

data Offer { bike: Int, height: Length }

fn Search.new(needs: [Need], parts: [Count]) -> Search {
  var offers = List.filled(parts.size, List<Offer>())
  for bike, need in needs {
    for way in need { offers[way.part].push(Offer { bike, height: way.height }) }
  }

  var row = List<List<Offer>>()
  for part, count in parts {
    for _ in 0..min(count, needs.size) { row.push(offers[part]) }
  }

  Search { everyone: (1 << needs.size) - 1, row }
}

fn Search.can_serve_all(edit self, pile: [Spacers]) -> Bool { @can_serve(@everyone, 0, pile) }

fn Search.can_serve(edit self, waiting: Bikes, from: Int, pile: [Spacers]) -> Bool {
  if waiting == 0 { return true }
  state = (waiting, copy pile)
  untried = @dead_ends.get(state) else @row.size
  for piece in from..untried {
    for offer in copy @row[piece] {
      if (waiting & (1 << offer.bike)) == 0 { continue }
      others = waiting - (1 << offer.bike)
      found = handfuls.first(pile, offer.height, Int.max_value(), left => {
        @can_serve(others, piece + 1, left)
      })

      if found is not none { return true }
    }
  }

  @dead_ends[state] = min(from, untried)
  false
}
