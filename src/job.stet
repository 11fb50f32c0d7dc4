// What a mechanic starts from: a rider's position, a spare frame and the parts in the truck.
import json { Json }

pub type Mm = Decimal(1)
pub type Degrees = Decimal(2)

// No part of a race bike comes near two metres, so a larger number is a slip of the keyboard.
pub type Length = Mm where 0 <= it <= 2000
pub type Thickness = Mm where 0.1 <= it <= 2000
pub type Offset = Mm where -2000 <= it <= 2000

pub type TubeAngle = Degrees where 0.01 <= it <= 90  // above the horizontal
pub type StemAngle = Degrees where -90 <= it <= 90   // above square to the steerer
pub type Count = Int where it >= 0
pub type Name = Text where not it.is_blank(), "can't be blank"

pub data Job { rider: Rider, frame: Frame, truck: Truck }

// A place, ahead of (x) and above (y) the bottom bracket, and how far from it is near enough.
pub data Target { x: Offset, y: Offset, tolerance: Length }

pub data Rider {
  name: Name,
  hands: Target,   // the centre of the handlebar clamp
  saddle: Target,  // the top of the saddle, above the middle of its rails
  saddle_above_rails: Length,
  rail_travel: Length,  // how far the saddle slides each way from the middle of its rails
}

pub data Frame {
  name: Name,
  reach: Length,
  stack: Length,
  head_angle: TubeAngle,
  headset_cover: Length,  // its height, under any spacers
  max_spacer_height: Length,
  steerer_length: Length?,  // how much of it stands out of the head tube
  seat_angle: TubeAngle,
  seat_tube: Length,  // from the bottom bracket to the top of the collar
  post_diameter: Length,
  min_insertion: Length,
  max_insertion: Length,
}
  where min_insertion <= max_insertion <= seat_tube,
    "needs min_insertion <= max_insertion <= seat_tube"

pub data Truck { stems: List<Stem>, spacers: List<Spacers>, posts: List<Post> }

pub data Stem {
  name: Name,
  length: Length,
  angle: StemAngle,
  clamp_height: Length,  // how much of the steerer it covers
  can_flip: Bool = false,
  count: Count,
}

// Some spacers of one size.
pub data Spacers { thickness: Thickness, count: Count }

pub data Post {
  name: Name,
  diameter: Length,
  length: Length,  // from its foot to the saddle's rails
  setback: Offset,
  min_insertion: Length,
  max_insertion: Length,
  count: Count,
} where min_insertion <= max_insertion <= length, "needs min_insertion <= max_insertion <= length"

pub Rider is Json
pub Frame is Json { null_is_none = false }
pub Truck is Json
