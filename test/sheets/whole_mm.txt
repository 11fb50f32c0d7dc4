1. Ines Roca on Spare 54
Lengths are in mm. The tolerance is 3.0 at the hands and 2.0 at the saddle.
Stem               Track 120 (120.0 at -17°)
Stem clamp         40.0 high, one way up
Spacers            30.0 = 2 x 10.0 + 2 x 5.0
Seat post          Setback 350
Post size          27.2 x 350.0, 25.0 setback
Post's own limits  100.0 to 280.0 deep
Post depth         147.0 in, 203.0 showing
Saddle on rails    7.0 back
Hands miss by      0.8 (0.4 back, 0.6 low)
Saddle misses by   0.5 (0.3 back, 0.3 high)
Verdict            MATCH
The steerer wasn't checked. This setup needs at least 75.0 of it.

2. Noor Haddad on Spare 56
Lengths are in mm. The tolerance is 3.0 at the hands and 2.0 at the saddle.
Stem               Alloy 110 (110.0 at -6°)
Stem clamp         40.0 high, either way up
Spacers            5.0 = 1 x 5.0
Seat post          Setback 350
Post size          27.2 x 350.0, 25.0 setback
Post's own limits  100.0 to 280.0 deep
Post depth         172.0 in, 178.0 showing
Saddle on rails    3.0 back
Hands miss by      0.6 (0.3 forward, 0.5 low)
Saddle misses by   0.7 (0.6 forward, 0.3 low)
Verdict            MATCH

3. Ada Brandt on Spare 54
Lengths are in mm. The tolerance is 3.0 at the hands and 2.0 at the saddle.
Stem               Alloy 100 (100.0 at -6°)
Stem clamp         40.0 high, either way up
Spacers            5.0 = 2 x 2.5
Seat post          Inline 350
Post size          27.2 x 350.0, 0.0 setback
Post's own limits  100.0 to 290.0 deep
Post depth         159.0 in, 191.0 showing
Saddle on rails    12.0 back
Hands miss by      16.0 (14.9 back, 5.6 low)
Saddle misses by   11.5 (10.9 forward, 3.2 high)
Verdict            no match
With the truck to itself, this bike would be a match.
The steerer wasn't checked. This setup needs at least 50.0 of it.

Take from the truck:
1 x stem Alloy 100 (100.0 at -6°), 40.0 high, either way up
1 x stem Alloy 110 (110.0 at -6°), 40.0 high, either way up
1 x stem Track 120 (120.0 at -17°), 40.0 high, one way up
2 x spacer 10.0
3 x spacer 5.0
2 x spacer 2.5
1 x post Inline 350, 27.2 x 350.0, 0.0 setback, 100.0 to 290.0 deep
2 x post Setback 350, 27.2 x 350.0, 25.0 setback, 100.0 to 280.0 deep

Matches: 2 of 3.
