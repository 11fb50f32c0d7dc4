Marta Oyen on Spare 54
Lengths are in mm. The tolerance is 3.0 at the hands and 0.5 at the saddle.

                   Old calculator              New geometry
Stem               Track 120 (120.0 at -17°)   Track 120 (120.0 at -17°)
Stem clamp         40.0 high, one way up       40.0 high, one way up
Spacers            none                        none
Seat post          Setback 350                 Setback 350
Post size          27.2 x 350.0, 25.0 setback  27.2 x 350.0, 25.0 setback
Post's own limits  100.0 to 280.0 deep         100.0 to 280.0 deep
Post depth         149.5 in, 200.5 showing     149.5 in, 200.5 showing
Saddle on rails    8.0 back                    8.0 back
Hands miss by      1.4 (0.4 back, 1.2 low)     1.4 (0.4 back, 1.2 low)
Saddle misses by   0.4 (0.4 forward)           0.4 (0.4 forward)
Verdict            MATCH                       MATCH

Both versions choose the same setup.
The old calculator, with upright spacers, expects its hands to miss by 1.4.
The steerer wasn't checked. The new setup needs at least 45.0 of it.
