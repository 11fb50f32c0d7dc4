1. Marta Oyen on Spare 54
Lengths are in mm. The tolerance is 3.0 at the hands and 2.0 at the saddle.
Stem               Track 120 (120.0 at -17°)
Stem clamp         40.0 high, one way up
Spacers            30.0 = 2 x 10.0 + 2 x 5.0
Seat post          Setback 350
Post size          27.2 x 350.0, 25.0 setback
Post's own limits  100.0 to 280.0 deep
Post depth         150.0 in, 200.0 showing
Saddle on rails    9.0 back
Hands miss by      0.8 (0.4 back, 0.6 low)
Saddle misses by   0.1
Verdict            MATCH
The steerer wasn't checked. This setup needs at least 75.0 of it.

2. Marta Oyen on Cut 54
Lengths are in mm. The tolerance is 3.0 at the hands and 2.0 at the saddle.
Stem               none left
Stem clamp         -
Spacers            -
Seat post          none left
Post size          -
Post's own limits  -
Post depth         -
Saddle on rails    -
Hands miss by      -
Saddle misses by   -
Verdict            no match

3. Marta Oyen on Wide 54
Lengths are in mm. The tolerance is 3.0 at the hands and 2.0 at the saddle.
Stem               Tall 110 (110.0 at -6°)
Stem clamp         50.0 high, either way up
Spacers            2.5 = 1 x 2.5
Seat post          none fits
Post size          -
Post's own limits  -
Post depth         -
Saddle on rails    -
Hands miss by      6.1 (5.9 back, 1.2 low)
Saddle misses by   -
Verdict            no match
The steerer wasn't checked. This setup needs at least 57.5 of it.

4. Marta Oyen on Stub 54
Lengths are in mm. The tolerance is 3.0 at the hands and 2.0 at the saddle.
Stem               none fits
Stem clamp         -
Spacers            -
Seat post          none left
Post size          -
Post's own limits  -
Post depth         -
Saddle on rails    -
Hands miss by      -
Saddle misses by   -
Verdict            no match

5. Marta Oyen on Other 54
Lengths are in mm. The tolerance is 3.0 at the hands and 2.0 at the saddle.
Stem               none left
Stem clamp         -
Spacers            -
Seat post          none left
Post size          -
Post's own limits  -
Post depth         -
Saddle on rails    -
Hands miss by      -
Saddle misses by   -
Verdict            no match
With the truck to itself, this bike would be a match.

Take from the truck:
1 x stem Track 120 (120.0 at -17°), 40.0 high, one way up
1 x stem Tall 110 (110.0 at -6°), 50.0 high, either way up
2 x spacer 10.0
2 x spacer 5.0
1 x spacer 2.5
1 x post Setback 350, 27.2 x 350.0, 25.0 setback, 100.0 to 280.0 deep

Matches: 1 of 5.
