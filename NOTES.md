# Notes

## Open questions about the spec
- **Is this the calculator that the mechanics use?** None was supplied, so legacy/bike_fit.py was
  written from the spec's words. Its one mistake is that spacers rise vertically.
- **Where are "the hands"?** At the centre of the handlebar clamp, so the spare bike has to carry the
  rider's own model of handlebar, and of saddle.
- **What shape is a tolerance?** A straight-line distance, one for the hands and one for the saddle.
  A miss that equals it is within it.
- **Does every stem and spacer fit every fork?** It's taken that they do. Only seat posts are matched
  to the frame by diameter.

## Rules that must always hold
1. I'm never told to fit a part that isn't in the truck, or more spacers of a size than it has.
2. I'm never told to stack more spacers than the frame allows, or to put a seat post in less or
   further than the frame or the post allows.
3. The spacers that are listed add up exactly to the height that's stated.
4. A setup that puts the hands or the saddle outside the rider's tolerance is never called a match.
5. If the truck's parts can make a match, the new version finds one.
6. Both versions' setups are held to rules 1 to 4, and measured with spacers that follow the tilted
   tube, whatever the old calculator believes.
