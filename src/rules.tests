import ./job { Length, Post, Stem }
import ./samples { spacers }

fn fault_of_cockpit(cockpit: Cockpit) -> Fault? {
  fault_in(samples.example(), Setup { cockpit, seat: samples.seat() })
}

fn fault_of_stack(spacer_height: Length, stack: List<Spacers>) -> Fault? {
  fault_of_cockpit(Cockpit { ..samples.cockpit(), spacer_height, spacers: stack })
}

fn fault_of_seat(seat: Seat) -> Fault? {
  fault_in(samples.example(), Setup { cockpit: none, seat })
}

test "a stem has to be in the truck, and the right way up" {
  good = samples.cockpit()
  expect fault_of_cockpit(good) is none
  expect fault_of_cockpit(Cockpit { ..good, stem: samples.stem("Alloy 120") }) == :stem_not_in_stock
  expect fault_of_cockpit(Cockpit { ..good, stem: Stem { ..good.stem, length: 125 } })
    == :stem_not_in_stock
  expect fault_of_cockpit(Cockpit { ..good, is_flipped: true }) == :stem_cannot_flip
}

test "spacers have to be in the truck, add up and be within the frame's limit" {
  expect fault_of_stack(0, []) is none
  expect fault_of_stack(40, [spacers(10, 2), spacers(5, 3), spacers(2.5, 2)]) is none
  expect fault_of_stack(30, [spacers(10, 3)]) == :spacers_not_in_stock
  expect fault_of_stack(30, [spacers(10, 2), spacers(10, 1)]) == :spacers_not_in_stock
  expect fault_of_stack(3, [spacers(3, 1)]) == :spacers_not_in_stock
  expect fault_of_stack(30, List.filled(2, spacers(5, Int.max_value()))) == :spacers_not_in_stock
  expect fault_of_stack(20.1, [spacers(10, 2)]) == :spacers_misstated

  var job = samples.example()
  job.frame.max_spacer_height = 29.9
  expect fault_in(job, Setup { cockpit: samples.cockpit(), seat: none }) == :spacers_too_tall
}

// The cover is 8 mm, the spacers 30 and the clamp 40.
test "a stem's top may be 3 mm above the steerer's, and no more" {
  var job = samples.example()
  setup = Setup { cockpit: samples.cockpit(), seat: none }
  job.frame.steerer_length = each(75, 78, 2000)
  expect fault_in(job, setup) is none
  job.frame.steerer_length = each(74.9, 0)
  expect fault_in(job, setup) == :stem_too_high
}

test "the spacer limit holds on any steerer, and is the fault if both are broken" {
  var job = samples.example()
  job.frame.max_spacer_height = 29.9
  job.frame.steerer_length = each(74.9, 2000)
  expect fault_in(job, Setup { cockpit: samples.cockpit(), seat: none }) == :spacers_too_tall
}

test "a post has to be in the truck, and within both its own limits and the frame's" {
  good = samples.seat()
  expect fault_of_seat(Seat { ..good, insertion: each(100, 240), slide: each(-12, 12) }) is none
  expect fault_of_seat(Seat { ..good, post: Post { ..good.post, length: 400 } })
    == :post_not_in_stock
  expect fault_of_seat(Seat { ..good, post: samples.post("Oversize 400") }) == :post_wrong_diameter
  expect fault_of_seat(Seat { ..good, insertion: 99.9 }) == :post_too_far_out
  expect fault_of_seat(Seat { ..good, insertion: 240.1 }) == :post_too_far_in
  expect fault_of_seat(Seat { ..good, slide: -12.1 }) == :saddle_off_rails
}
