import ./job { Thickness }
import ./samples { spacers }

fn heights(stock: [Spacers], max_height: Length) -> Text {
  buildable(stock, max_height).map(stack => stack.height.text()).join(" ")
}

expect heights([], 40) == "0.0"
expect heights([spacers(5, 0)], 40) == "0.0"
expect heights([spacers(5, 1), spacers(3, 2)], 40) == "0.0 3.0 5.0 6.0 8.0 11.0"
expect heights([spacers(5, 1), spacers(5, 1)], 40) == "0.0 5.0 10.0"
expect heights([spacers(2.5, Int.max_value())], 7.5) == "0.0 2.5 5.0 7.5"
expect heights([spacers(2.5, 9)], 7.4) == "0.0 2.5 5.0"

type FewTenths = Int where 1 <= it <= 12
type Few = Int where 0 <= it <= 3

test "it agrees with trying every handful of spacers" (lines: [(FewTenths, Few); 4], limit: u8) {
  // Each handful is a height in tenths and a number of spacers.
  var handfuls: List<(Int, Int)> = [(0, 0)]
  for (tenths, in_stock) in lines {
    handfuls = handfuls.flat_map(((height, pieces)) => {
      List.filled_by(in_stock + 1, count => (height + tenths * count, pieces + count))
    })
  }

  var expected = handfuls.filter(handful => handful.0 <= limit).sorted()
  expected.dedup_by(handful => handful.0)

  stock = lines.map(((tenths, count)) => spacers(Mm.units(tenths), count))
  found = buildable(stock, Mm.units(limit))
  expect found.map(stack => (Int(stack.height.units), stack.spacers.sum(size => size.count)))
    == expected
}

test "hundreds of lines of thin spacers can fill the tallest limit" {
  stock = List.filled_by(230, line => spacers(Mm.units(line % 5 + 1), Int.max_value()))
  found = buildable(stock, 2000)
  expect found.size == 20_001 and found[20_000].spacers.sum(size => size.count) == 4000
}
