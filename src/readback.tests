// Reads a report back from its words as a mechanic would, with none of the code that printed them.
// Version 0 is the old calculator's column, and 1 is the new one's.
import ./geometry { Miss }
import ./job { Degrees, Mm, Spacers, Truck }
import ./samples { spacers }
import ./setup { Cockpit, Seat }

// Returns the old and the new version's cells in one row of a report.
pub fn row(report: Str, label: Str) -> List<Text> {
  line = report.lines().first_where(each_line => each_line.starts_with(label)) else panic("no row")
  line.split_text("  ").filter(cell => not cell.is_blank())[1..].map(cell => "{cell.trim()}")
}

// Returns every line below the table.
pub fn remarks_in(report: Str) -> List<Text> {
  below_verdict = report.cut_text("\nVerdict ").1 else panic("a table ends with its verdicts")
  remarks = below_verdict.cut_text("\n\n").1 else panic("a blank line follows the table")
  expect remarks.ends_with("\n")
  remarks.lines().map(line => Text(line))
}

pub fn length_in(text: Str) -> Mm { Mm.read(text.cut(' ').0) else panic("it should be a length") }

pub fn read_cockpit(report: Str, version: Int, truck: Truck) -> Cockpit {
  (name, some(size)) = row(report, "Stem")[version].cut_text(" (") else panic("a stem has a size")
  stem = truck.stems.first_where(each_stem => each_stem.name == name) else panic("no such stem")
  (is_flipped, angle) = match size.trim_suffix("°)").words().list() {
    [_, "at", degrees] => (false, Degrees.read(degrees.trim_prefix("+")))
    [_, "flipped", "to", degrees] => (true, Degrees.read(degrees.trim_prefix("+")))
    else => panic("a stem is at an angle, or flipped to one")
  }

  expect length_in(size) == stem.length
  expect angle == if is_flipped { -stem.angle } else { stem.angle }
  clamp = row(report, "Stem clamp")[version]
  expect length_in(clamp) == stem.clamp_height
  expect clamp.ends_with(if stem.can_flip { "either way up" } else { "one way up" })

  (spacer_height, listed) = read_spacers(report, version)
  Cockpit { stem, is_flipped, spacer_height, spacers: listed }
}

// Returns the height that's stated, and the spacers that are listed.
pub fn read_spacers(report: Str, version: Int) -> (Mm, List<Spacers>) {
  stack = row(report, "Spacers")[version]
  if stack == "none" { return (0, []) }
  (height, some(terms)) = stack.cut_text(" = ") else panic("spacers are HEIGHT = TERMS")
  listed = terms.split_text(" + ").map(term => {
    [count, "x", thickness] = term.words().list() else panic("a term is N x THICKNESS")
    spacers(length_in(thickness), count.to_int() else panic("it should be a count"))
  })

  (length_in(height), listed)
}

pub fn read_seat(report: Str, version: Int, truck: Truck) -> Seat {
  name = row(report, "Seat post")[version]
  post = truck.posts.first_where(each_post => each_post.name == name) else panic("no such post")
  expect row(report, "Post size")[version]
    == "{post.diameter} x {post.length}, {post.setback} setback"
  expect row(report, "Post's own limits")[version]
    == "{post.min_insertion} to {post.max_insertion} deep"

  [inside, "in,", outside, "showing"] = row(report, "Post depth")[version].words().list() else {
    panic("a depth is how much is in, and how much is showing")
  }

  expect length_in(inside) + length_in(outside) == post.length
  rails = row(report, "Saddle on rails")[version]
  slide = toward(rails, "forward") - toward(rails, "back")
  expect (slide == 0) == (rails == "centred")
  Seat { post, insertion: length_in(inside), slide }
}

// Returns the length that comes before a direction in a cell, or 0 if the cell doesn't name it.
fn toward(cell: Str, direction: Str) -> Mm {
  words = cell.words().map(word => word.trim_chars(ascii_set("(,)")))
  at = words.find(direction) else return 0
  length = length_in(words[at - 1])
  expect length > 0
  length
}

pub fn expect_miss(cell: Str, miss: Miss) {
  expect length_in(cell) == miss.distance()
  forward = toward(cell, "forward") - toward(cell, "back")
  up = toward(cell, "high") - toward(cell, "low")
  expect (forward.units * 100_000_000 - miss.forward).abs() <= 50_000_000
  expect (up.units * 100_000_000 - miss.up).abs() <= 50_000_000
}
