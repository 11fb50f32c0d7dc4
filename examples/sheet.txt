1. Marta Oyen on Spare 54
Lengths are in mm. The tolerance is 3.0 at the hands and 2.0 at the saddle.
Stem               Track 120 (120.0 at -17°)
Stem clamp         40.0 high, one way up
Spacers            30.0 = 2 x 10.0 + 2 x 5.0
Seat post          Setback 350
Post size          27.2 x 350.0, 25.0 setback
Post's own limits  100.0 to 280.0 deep
Post depth         150.0 in, 200.0 showing
Saddle on rails    9.0 back
Hands miss by      0.8 (0.4 back, 0.6 low)
Saddle misses by   0.1
Verdict            MATCH
The steerer wasn't checked. This setup needs at least 75.0 of it.

2. Ines Baro on Spare 56
Lengths are in mm. The tolerance is 3.0 at the hands and 2.0 at the saddle.
Stem               Track 110 (110.0 at -17°)
Stem clamp         40.0 high, one way up
Spacers            7.5 = 1 x 5.0 + 1 x 2.5
Seat post          Setback 350
Post size          27.2 x 350.0, 25.0 setback
Post's own limits  100.0 to 280.0 deep
Post depth         139.8 in, 210.2 showing
Saddle on rails    4.7 back
Hands miss by      0.7 (0.6 forward, 0.1 low)
Saddle misses by   0.1
Verdict            MATCH

Take from the truck:
1 x stem Track 110 (110.0 at -17°), 40.0 high, one way up
1 x stem Track 120 (120.0 at -17°), 40.0 high, one way up
2 x spacer 10.0
3 x spacer 5.0
1 x spacer 2.5
2 x post Setback 350, 27.2 x 350.0, 25.0 setback, 100.0 to 280.0 deep

Matches: 2 of 2.
