// Why a setup has no stem or no post. This alone decides what an empty cell reads.
import ./job { Truck }
import ./setup { Setup }

pub table Reason | words: Str {
  none_in_stock  | "none in stock"
  none_fits      | "none fits"
  none_left      | "none left"
}

// Each is none if the setup has that part.
pub data Gaps { stem: Reason? = none, post: Reason? = none }

// `alone` is the setup that the bike would get with the whole truck to itself.
pub fn Gaps.of(setup: Setup, alone: Setup, whole: Truck) -> Gaps {
  Gaps {
    stem: if setup.cockpit is none { why_no_stem(alone, whole) } else { none },
    post: if setup.seat is none { why_no_post(alone) } else { none },
  }
}

fn why_no_stem(alone: Setup, whole: Truck) -> Reason {
  if alone.cockpit is not none { return :none_left }
  if whole.stems.any(stem => stem.count > 0) { :none_fits } else { :none_in_stock }
}

fn why_no_post(alone: Setup) -> Reason {
  if alone.seat is not none { :none_left } else { :none_fits }
}
