// What a mechanic is told to fit.
import ./job { Length, Offset, Post, Spacers, Stem }

pub data Cockpit { stem: Stem, is_flipped: Bool, spacer_height: Length, spacers: List<Spacers> }

pub data Seat {
  post: Post,
  insertion: Length,  // how much of the post is inside the frame
  slide: Offset,      // how far the saddle is pushed forward from the middle of its rails
}

// A half is none if nothing in the truck can be fitted there.
pub data Setup { cockpit: Cockpit?, seat: Seat? }
