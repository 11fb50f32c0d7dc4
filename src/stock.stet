// The parts that a team's bikes share.
import ./job { Count, Post, Spacers, Stem, Thickness, Truck }
import ./rules { number_of }
import ./setup { Setup }

// One piece. A stem's or a post's own count is always 1 here, so that alike ones are equal.
pub type Part = stem(Stem) | spacer(Thickness) | post(Post)

pub fn Part.of_stem(stem: Stem) -> Part { :stem(Stem { ..stem, count: 1 }) }
pub fn Part.of_post(post: Post) -> Part { :post(Post { ..post, count: 1 }) }

pub data Line { part: Part, count: Count }

pub spec fn listed(lines: [Line], part: Part) -> Int {
  lines.sum(line => if line.part == part { line.count } else { 0 })
}

pub spec fn in_truck(truck: Truck, part: Part) -> Int {
  match part {
    :stem(one) =>
      truck.stems.sum(stem => if Stem { ..stem, count: 1 } == one { stem.count } else { 0 })
    :spacer(thickness) => number_of(truck.spacers, thickness)
    :post(one) =>
      truck.posts.sum(post => if Post { ..post, count: 1 } == one { post.count } else { 0 })
  }
}

pub spec fn in_setup(setup: Setup, part: Part) -> Int {
  match part {
    :stem(one) => if setup.cockpit is some(it) and Stem { ..it.stem, count: 1 } == one {
      1
    } else {
      0
    }
    :spacer(thickness) => if setup.cockpit is some(it) {
      number_of(it.spacers, thickness)
    } else {
      0
    }
    :post(one) => if setup.seat is some(it) and Post { ..it.post, count: 1 } == one { 1 } else { 0 }
  }
}

pub fn lines_of(truck: Truck) -> List<Line> {
  claim every part: Part { listed(result, part) == in_truck(truck, part) }

  truck.stems.map(stem => Line { part: Part.of_stem(stem), count: stem.count })
    + spacer_lines(truck.spacers)
    + truck.posts.map(post => Line { part: Part.of_post(post), count: post.count })
}

fn parts_in(setup: Setup) -> List<Line> {
  claim every part: Part { listed(result, part) == in_setup(setup, part) }

  var lines = List<Line>()
  if setup.cockpit is some(cockpit) {
    lines.push(Line { part: Part.of_stem(cockpit.stem), count: 1 })
    lines += spacer_lines(cockpit.spacers)
  }

  if setup.seat is some(seat) { lines.push(Line { part: Part.of_post(seat.post), count: 1 }) }
  lines
}

fn spacer_lines(spacers: [Spacers]) -> List<Line> {
  spacers.map(size => Line { part: :spacer(size.thickness), count: size.count })
}

pub type Stock { counts: Map<Part, Count> }

pub fn Stock.count(self, part: Part) -> Count { @counts.get(part) else 0 }

// Lines that are alike but for their count add up, at the place of the first that's in stock.
pub fn Stock.of(truck: Truck) -> Stock {
  claim every part: Part {
    result.count(part) == min(in_truck(truck, part), Int.max_value())
  }

  lines = lines_of(truck)
  var counts = Map<Part, Count>()
  for at, line in lines {
    invariant every part: Part {
      (counts.get(part) else 0) == min(listed(lines[..at], part), Int.max_value())
    }

    if line.count == 0 { continue }

    // A count has no upper limit, so the sum may not fit an Int. No team could use that many.
    counts[line.part] = (counts.get(line.part) else 0).saturating_add(line.count)
  }

  Stock { counts }
}

// A part that has been used up keeps its line, so the others keep their positions.
pub fn Stock.truck(self) -> Truck {
  var truck = Truck { stems: [], spacers: [], posts: [] }
  for part, count in @counts {
    match part {
      :stem(stem) => truck.stems.push(Stem { ..stem, count })
      :spacer(thickness) => truck.spacers.push(Spacers { thickness, count })
      :post(post) => truck.posts.push(Post { ..post, count })
    }
  }

  truck
}

pub fn Stock.hand_out(edit self, setup: Setup) {
  claim every part: Part {
    @count(part) == (old self).count(part) - in_setup(setup, part)
  }

  lines = parts_in(setup)
  for at, line in lines {
    invariant every part: Part {
      @count(part) == (old self).count(part) - listed(lines[..at], part)
    }

    @counts[line.part] =
      Count.of(@count(line.part) - line.count) else panic("a setup is made from what's left")
  }
}

// Returns the parts that have gone since the stock was `before`, in its order.
pub fn Stock.taken_since(self, before: Stock) -> List<Line> {
  claim every part: Part {
    listed(result, part) == max(before.count(part) - @count(part), 0)
  }

  before.counts.filter_map((part, count) => {
    left = @count(part)
    if left < count { Line { part, count: count - left } } else { none }
  })
}
