1. Marta Oyen on Spare 54
Lengths are in mm. The tolerance is 0.5 at the hands and 2.0 at the saddle.
Stem               Track 120 (120.0 at -17°)
Stem clamp         40.0 high, one way up
Spacers            15.0 = 5 x 3.0
Seat post          Setback 350
Post size          27.2 x 350.0, 25.0 setback
Post's own limits  100.0 to 280.0 deep
Post depth         150.0 in, 200.0 showing
Saddle on rails    9.0 back
Hands miss by      0.1
Saddle misses by   0.1
Verdict            MATCH
The steerer wasn't checked. This setup needs at least 60.0 of it.

2. Ines Baro on Spare 56
Lengths are in mm. The tolerance is 0.5 at the hands and 2.0 at the saddle.
Stem               Track 120 (120.0 at -17°)
Stem clamp         40.0 high, one way up
Spacers            10.0 = 1 x 10.0
Seat post          Setback 350
Post size          27.2 x 350.0, 25.0 setback
Post's own limits  100.0 to 280.0 deep
Post depth         140.0 in, 210.0 showing
Saddle on rails    5.0 back
Hands miss by      0.1
Saddle misses by   0.1
Verdict            MATCH
The steerer wasn't checked. This setup needs at least 55.0 of it.

Take from the truck:
2 x stem Track 120 (120.0 at -17°), 40.0 high, one way up
1 x spacer 10.0
5 x spacer 3.0
2 x post Setback 350, 27.2 x 350.0, 25.0 setback, 100.0 to 280.0 deep

Matches: 2 of 2.
