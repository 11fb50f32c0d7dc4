Marta Oyen on Spare 54
Lengths are in mm. The tolerance is 3.0 at the hands and 2.0 at the saddle.

                   Old calculator              New geometry
Stem               Track 110 (110.0 at -17°)   Track 120 (120.0 at -17°)
Stem clamp         40.0 high, one way up       40.0 high, one way up
Spacers            30.0 = 2 x 10.0 + 2 x 5.0   30.0 = 2 x 10.0 + 2 x 5.0
Seat post          Setback 350                 Setback 350
Post size          27.2 x 350.0, 25.0 setback  27.2 x 350.0, 25.0 setback
Post's own limits  101.3 to 280.0 deep         101.3 to 280.0 deep
Post depth         102.0 in, 248.0 showing     102.0 in, 248.0 showing
Saddle on rails    12.0 back                   12.0 back
Hands miss by      10.5 (10.4 back, 0.7 low)   0.8 (0.4 back, 0.6 low)
Saddle misses by   1.9 (1.4 forward, 1.2 low)  1.9 (1.4 forward, 1.2 low)
Verdict            no match                    MATCH

The versions differ in: stem.
The old calculator, with upright spacers, expects its hands to miss by 1.6.
The steerer wasn't checked. The new setup needs at least 75.0 of it.
