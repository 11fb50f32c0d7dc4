// These show each shortcut at work. sharing.tests shows that none of them loses a match.
import ./sharing { Way }

fn way(part: Int, height: Length) -> Way { Way { part, height } }

// Returns the piece and the bike of each move from `from` on, with plenty of spacers.
fn moves_of(row: Row, waiting: BikeSet, from: Int = 0) -> List<(Int, Int)> {
  row.moves(waiting, from, row.size(), 1000).map(move => (move.piece, move.offer.bike))
}

test "plentiful parts become one piece for each bike, the fussiest bike's first" {
  row = Row.new([[way(0, 0), way(1, 5)], [way(1, 0)]], [2, Int.max_value()])
  expect row.size() == 2 and moves_of(row, BikeSet.all(2)) == [(0, 1)]
}

test "bikes need at least the lowest heights that they can all have" {
  row = Row.new([[way(0, 5), way(1, 20)], [way(0, 10), way(1, 15)]], [1, 1])
  expect row.might_serve(BikeSet.all(2), 0, 200) and not row.might_serve(BikeSet.all(2), 0, 199)
  expect not row.might_serve(BikeSet.all(2), 1, 1000)
}

test "the earlier of two twins is served first" {
  either: Need = [way(0, 0), way(1, 0)]
  row = Row.new([either, either], [1, 1])
  expect moves_of(row, BikeSet.all(2)) == [(0, 0)]
  expect moves_of(row, BikeSet.all(2).without(0), from: 1) == [(1, 1)]
}

test "an offer is only tried with the first free piece that makes it" {
  row = Row.new([[way(0, 5), way(1, 5), way(2, 5)], []], [1, 1, 1])
  from = each(0..3)
  expect moves_of(row, BikeSet.all(1), from) == [(from, 0)]
}

test "a spacer is wasted if the piece serves the bike that much lower" {
  row = Row.new([[way(0, 5), way(0, 7)]], [1])
  [low, high] = row.moves(BikeSet.all(1), 0, row.size(), 1000) else panic("each way is a move")
  expect row.is_wasted(2, high) and not row.is_wasted(5, high) and not row.is_wasted(2, low)
}
