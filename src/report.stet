// Prints the two versions side by side. Both are measured by the new geometry.
import printf
import unicode
import ./comparison { Comparison }
import ./gaps { Gaps }
import ./geometry { Miss, picometres_per_tenth }
import ./job { Job, Mm, Post, Spacers, Stem, Thickness }
import ./rules { number_of, tally, total_tenths }
import ./setup { Cockpit, Seat, Setup }
import ./verdict

// One version's cells. Those of a half that it doesn't propose stay as dashes. Parts may share a
// name, so each is printed with all that the truck's file says of it but its count.
pub data Column {
  stem: Text = "-",
  stem_clamp: Text = "-",
  spacers: Text = "-",
  post: Text = "-",
  post_size: Text = "-",
  post_limits: Text = "-",
  insertion: Text = "-",
  slide: Text = "-",
  hands_miss: Text = "-",
  saddle_miss: Text = "-",
  verdict: Text = "-",
}

pub fn render(comparison: Comparison) -> Text {
  Comparison { job, old_outcome, new_setup } = comparison
  before = if old_outcome is :answered(answer) {
    column_alone(job, answer.setup)
  } else {
    Column {}
  }

  titles: List<Text> = ["", "Old calculator", "New geometry"]
  grid = unicode.format_table([titles] + rows([before, column_alone(job, new_setup)]), [])
  "{heading(job)}\n{grid}\n{remarks(comparison)}" + steerer_warning(job, new_setup, "The new setup")
}

// Returns a line, or nothing if there's no stem or the rules have checked the steerer.
pub fn steerer_warning(job: Job, setup: Setup, subject: Str) -> Text {
  if job.frame.steerer_length is not none { return "" }
  cockpit = setup.cockpit else return ""
  needed = rules.steerer_needed(job.frame, cockpit.stem, cockpit.spacer_height)
  "The steerer wasn't checked. {subject} needs at least {needed} of it.\n"
}

pub fn rows(columns: [Column]) -> List<List<Text>> {
  [
    labelled("Stem", columns.map(cells => cells.stem)),
    labelled("Stem clamp", columns.map(cells => cells.stem_clamp)),
    labelled("Spacers", columns.map(cells => cells.spacers)),
    labelled("Seat post", columns.map(cells => cells.post)),
    labelled("Post size", columns.map(cells => cells.post_size)),
    labelled("Post's own limits", columns.map(cells => cells.post_limits)),
    labelled("Post depth", columns.map(cells => cells.insertion)),
    labelled("Saddle on rails", columns.map(cells => cells.slide)),
    labelled("Hands miss by", columns.map(cells => cells.hands_miss)),
    labelled("Saddle misses by", columns.map(cells => cells.saddle_miss)),
    labelled("Verdict", columns.map(cells => cells.verdict)),
  ]
}

fn labelled(take label: Text, cells: List<Text>) -> List<Text> { [label] + cells }

pub fn heading(job: Job) -> Text {
  Job { rider, frame, .. } = job
  printf.replace_control_chars("{rider.name} on {frame.name}")
    + "\nLengths are in mm. The tolerance is {rider.hands.tolerance} at the hands"
    + " and {rider.saddle.tolerance} at the saddle.\n"
}

// The column of a bike that has the truck to itself.
fn column_alone(job: Job, setup: Setup) -> Column {
  column(job, setup, Gaps.of(setup, alone: setup, whole: job.truck))
}

pub fn column(job: Job, setup: Setup, gaps: Gaps) -> Column {
  claim (result.verdict == "MATCH") == verdict.is_match(job, setup)

  var cells = Column {}
  if gaps.stem is some(reason) { cells.stem = reason.words }
  if gaps.post is some(reason) { cells.post = reason.words }
  if setup.cockpit is some(cockpit) {
    cells.stem = describe_stem(cockpit.stem, cockpit.is_flipped)
    cells.stem_clamp = describe_clamp(cockpit.stem)
    cells.spacers = describe_spacers(cockpit)
    cells.hands_miss = describe_miss(geometry.hands_miss(job, cockpit))
  }

  if setup.seat is some(seat) {
    cells.post = seat.post.name
    cells.post_size = describe_size(seat.post)
    cells.post_limits = describe_limits(seat.post)
    cells.insertion = "{seat.insertion} in, {seat.post.length - seat.insertion} showing"
    cells.slide = directed(seat.slide, "forward", "back") else "centred"
    cells.saddle_miss = describe_miss(geometry.saddle_miss(job, seat))
  }

  cells.verdict = if verdict.is_match(job, setup) { "MATCH" } else { "no match" }
  cells
}

pub fn describe_stem(stem: Stem, is_flipped: Bool) -> Text {
  angle = if is_flipped { -stem.angle } else { stem.angle }
  sign = if angle > 0 { "+" } else { "" }
  way_up = if is_flipped { "flipped to" } else { "at" }
  "{stem.name} ({stem.length} {way_up} {sign}{angle.text().without_trailing_zeros()}°)"
}

pub fn describe_clamp(stem: Stem) -> Text {
  "{stem.clamp_height} high, {if stem.can_flip { "either" } else { "one" }} way up"
}

pub fn describe_size(post: Post) -> Text {
  "{post.diameter} x {post.length}, {post.setback} setback"
}

pub fn describe_limits(post: Post) -> Text { "{post.min_insertion} to {post.max_insertion} deep" }

fn describe_spacers(cockpit: Cockpit) -> Text {
  if cockpit.spacers.is_empty() { return "none" }
  terms = by_size(cockpit.spacers).map(size => "{size.count} x {size.thickness}")
  "{cockpit.spacer_height} = {terms.join(" + ")}"
}

// Returns the same spacers with each size once, thickest first.
fn by_size(spacers: [Spacers]) -> List<Spacers> {
  claim every at in 1..result.size { result[at - 1].thickness > result[at].thickness }
  claim every thickness: Thickness {
    number_of(result, thickness) == number_of(spacers, thickness)
  }

  claim total_tenths(result) == total_tenths(spacers)

  lines = spacers.sorted_by(size => -size.thickness.units)
  var sizes = List<Spacers>()
  for at, line in lines {
    invariant if sizes.last() is some(last) { at > 0 and last.thickness == lines[at - 1].thickness }
    invariant every thickness: Thickness {
      number_of(sizes, thickness) == number_of(lines[..at], thickness)
    }

    invariant total_tenths(sizes) == total_tenths(lines[..at])

    if edit sizes.last() is some(last) and last.thickness == line.thickness {
      last.count += line.count
    } else {
      sizes.push(line)
    }
  }

  sizes
}

fn describe_miss(miss: Miss) -> Text {
  directions = [
    directed(nearest_tenth(miss.forward), "forward", "back"),
    directed(nearest_tenth(miss.up), "high", "low"),
  ].filter_map(direction => direction)
  if directions.is_empty() { return miss.distance().text() }
  "{miss.distance()} ({directions.join(", ")})"
}

fn nearest_tenth(picometres: Int) -> Mm {
  Mm.units(
    picometres.sign() * ((picometres.abs() + picometres_per_tenth / 2) / picometres_per_tenth)
  )
}

fn directed(length: Mm, positive: Str, negative: Str) -> Text? {
  if length == 0 { return none }
  "{length.abs()} {if length > 0 { positive } else { negative }}"
}

fn remarks(comparison: Comparison) -> Text {
  match comparison.old_outcome {
    :answered(answer) => {
      changed = differences(answer.setup, comparison.new_setup)
      summary = if changed.is_empty() {
        "Both versions choose the same setup.\n"
      } else {
        "The versions differ in: {changed.join(", ")}.\n"
      }

      believed = answer.believed_hands_miss else return summary
      "{summary}The old calculator, with upright spacers, expects its hands to miss by"
        + " {geometry.round_as_miss(believed)}.\n"
    }
    :withheld(fault) => "The old calculator's setup isn't shown, because {fault.message}.\n"
    :failed(reason) => "The old calculator failed: {printf.replace_control_chars(reason)}\n"
  }
}

fn differences(a: Setup, b: Setup) -> List<Str> {
  [
    ("stem", a.cockpit?.stem == b.cockpit?.stem and a.cockpit?.is_flipped == b.cockpit?.is_flipped),
    ("spacers", have_same_spacers(a, b)),
    ("seat post", a.seat?.post == b.seat?.post),
    ("post depth", a.seat?.insertion == b.seat?.insertion),
    ("saddle on rails", a.seat?.slide == b.seat?.slide),
  ].filter_map(((name, is_same)) => if is_same { none } else { name })
}

fn have_same_spacers(a: Setup, b: Setup) -> Bool {
  if a.cockpit is some(first) and b.cockpit is some(second) {
    return are_same_spacers(first.spacers, second.spacers)
  }

  a.cockpit is none and b.cockpit is none
}

// A size may be on several lines of the truck's file, so two setups can hold the same spacers on
// different lines.
fn are_same_spacers(a: [Spacers], b: [Spacers]) -> Bool {
  claim result == every thickness: Thickness { number_of(a, thickness) == number_of(b, thickness) }

  (a + b).all(size => tally(a, size.thickness) == tally(b, size.thickness))
}
