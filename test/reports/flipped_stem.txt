Marta Oyen on Spare 54
Lengths are in mm. The tolerance is 3.0 at the hands and 2.0 at the saddle.

                   Old calculator                    New geometry
Stem               Alloy 110 (110.0 flipped to +6°)  Alloy 110 (110.0 flipped to +6°)
Stem clamp         40.0 high, either way up          40.0 high, either way up
Spacers            none                              none
Seat post          Setback 350                       Setback 350
Post size          27.2 x 350.0, 25.0 setback        27.2 x 350.0, 25.0 setback
Post's own limits  100.0 to 280.0 deep               100.0 to 280.0 deep
Post depth         150.0 in, 200.0 showing           150.0 in, 200.0 showing
Saddle on rails    9.0 back                          9.0 back
Hands miss by      0.1                               0.1
Saddle misses by   0.1                               0.1
Verdict            MATCH                             MATCH

Both versions choose the same setup.
The old calculator, with upright spacers, expects its hands to miss by 0.1.
The steerer wasn't checked. The new setup needs at least 45.0 of it.
