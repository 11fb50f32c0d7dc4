1. Marta Oyen on Spare 54
Lengths are in mm. The tolerance is 3.0 at the hands and 2.0 at the saddle.
Stem               First (110.0 at -20°)
Stem clamp         40.2 high, one way up
Spacers            20.0 = 2 x 10.0
Seat post          Setback 350
Post size          27.2 x 350.0, 25.0 setback
Post's own limits  100.0 to 280.0 deep
Post depth         150.0 in, 200.0 showing
Saddle on rails    9.0 back
Hands miss by      0.5 (0.5 forward, 0.1 low)
Saddle misses by   0.1
Verdict            MATCH
The steerer wasn't checked. This setup needs at least 74.0 of it.

Take from the truck:
1 x stem First (110.0 at -20°), 40.2 high, one way up
2 x spacer 10.0
1 x post Setback 350, 27.2 x 350.0, 25.0 setback, 100.0 to 280.0 deep

Matches: 1 of 1.
