Tove Lind on Spare 54
Lengths are in mm. The tolerance is 3.0 at the hands and 2.0 at the saddle.

                   Old calculator             New geometry
Stem               Track 110 (110.0 at -17°)  Track 120 (120.0 at -17°)
Stem clamp         40.0 high, one way up      40.0 high, one way up
Spacers            30.0 = 2 x 10.0 + 2 x 5.0  30.0 = 2 x 10.0 + 2 x 5.0
Seat post          Inline 350                 Inline 350
Post size          27.2 x 350.0, 0.0 setback  27.2 x 350.0, 0.0 setback
Post's own limits  100.0 to 290.0 deep        100.0 to 290.0 deep
Post depth         163.0 in, 187.0 showing    163.0 in, 187.0 showing
Saddle on rails    4.0 forward                4.0 forward
Hands miss by      10.5 (10.4 back, 0.7 low)  0.8 (0.4 back, 0.6 low)
Saddle misses by   0.7 (0.4 back, 0.5 low)    0.7 (0.4 back, 0.5 low)
Verdict            no match                   MATCH

The versions differ in: stem.
The old calculator, with upright spacers, expects its hands to miss by 1.6.
The steerer wasn't checked. The new setup needs at least 75.0 of it.
