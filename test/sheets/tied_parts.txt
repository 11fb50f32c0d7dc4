1. Marta Oyen on Upright 54
Lengths are in mm. The tolerance is 2.5 at the hands and 2.0 at the saddle.
Stem               Level A (100.0 at 0°)
Stem clamp         40.0 high, either way up
Spacers            none
Seat post          Setback A
Post size          27.2 x 350.0, 25.0 setback
Post's own limits  100.0 to 280.0 deep
Post depth         150.0 in, 200.0 showing
Saddle on rails    9.0 back
Hands miss by      2.5 (2.5 low)
Saddle misses by   0.1
Verdict            MATCH

2. Ines Roca on Upright 54
Lengths are in mm. The tolerance is 2.5 at the hands and 2.0 at the saddle.
Stem               Level B (100.0 at 0°)
Stem clamp         40.0 high, either way up
Spacers            none
Seat post          Setback B
Post size          27.2 x 350.0, 25.0 setback
Post's own limits  100.0 to 280.0 deep
Post depth         150.0 in, 200.0 showing
Saddle on rails    9.0 back
Hands miss by      2.5 (2.5 low)
Saddle misses by   0.1
Verdict            MATCH

Take from the truck:
1 x stem Level A (100.0 at 0°), 40.0 high, either way up
1 x stem Level B (100.0 at 0°), 40.0 high, either way up
1 x post Setback A, 27.2 x 350.0, 25.0 setback, 100.0 to 280.0 deep
1 x post Setback B, 27.2 x 350.0, 25.0 setback, 100.0 to 280.0 deep

Matches: 2 of 2.
