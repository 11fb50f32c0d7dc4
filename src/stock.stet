// The parts that a team's bikes share.
import ./job { Count, Post, Spacers, Stem, Thickness, Truck }
import ./setup { Setup }

// One piece. A stem's or a post's own count is always 1 here, so that alike ones are equal.
pub type Part = stem(Stem) | spacer(Thickness) | post(Post)

pub fn Part.of_stem(stem: Stem) -> Part { :stem(Stem { ..stem, count: 1 }) }
pub fn Part.of_post(post: Post) -> Part { :post(Post { ..post, count: 1 }) }

pub data Line { part: Part, count: Count }

pub fn lines_of(truck: Truck) -> List<Line> {
  truck.stems.map(stem => Line { part: Part.of_stem(stem), count: stem.count })
    + spacer_lines(truck.spacers)
    + truck.posts.map(post => Line { part: Part.of_post(post), count: post.count })
}

pub fn parts_in(setup: Setup) -> List<Line> {
  var lines = List<Line>()
  if setup.cockpit is some(cockpit) {
    lines.push(Line { part: Part.of_stem(cockpit.stem), count: 1 })
    lines += spacer_lines(cockpit.spacers)
  }

  if setup.seat is some(seat) { lines.push(Line { part: Part.of_post(seat.post), count: 1 }) }
  lines
}

fn spacer_lines(spacers: [Spacers]) -> List<Line> {
  spacers.map(size => Line { part: :spacer(size.thickness), count: size.count })
}

pub type Stock { counts: Map<Part, Count> }

// Lines that are alike but for their count add up, at the place of the first that's in stock.
pub fn Stock.of(truck: Truck) -> Stock {
  var counts = Map<Part, Count>()
  for line in lines_of(truck) {
    if line.count == 0 { continue }

    // A count has no upper limit, so the sum may not fit an Int. No team could use that many.
    counts[line.part] = (counts.get(line.part) else 0).saturating_add(line.count)
  }

  Stock { counts }
}

// A part that has been used up keeps its line, so the others keep their positions.
pub fn Stock.truck(self) -> Truck {
  var truck = Truck { stems: [], spacers: [], posts: [] }
  for part, count in @counts {
    match part {
      :stem(stem) => truck.stems.push(Stem { ..stem, count })
      :spacer(thickness) => truck.spacers.push(Spacers { thickness, count })
      :post(post) => truck.posts.push(Post { ..post, count })
    }
  }

  truck
}

pub fn Stock.hand_out(edit self, setup: Setup) {
  for line in parts_in(setup) {
    @counts[line.part] = Count.of((@counts.get(line.part) else 0) - line.count)
      else panic("a setup is made from what's left")
  }
}

// Returns the parts that have gone since the stock was `before`, in its order.
pub fn Stock.taken_since(self, before: Stock) -> List<Line> {
  before.counts.filter_map((part, count) => {
    left = @counts.get(part) else 0
    if left < count { Line { part, count: count - left } } else { none }
  })
}
