1. Marta Oyen on Spare 54
Lengths are in mm. The tolerance is 1.0 at the hands and 2.0 at the saddle.
Stem               Track 120 (120.0 at -17°)
Stem clamp         40.0 high, one way up
Spacers            20.0 = 2 x 10.0
Seat post          Setback 350
Post size          27.2 x 350.0, 25.0 setback
Post's own limits  100.0 to 280.0 deep
Post depth         150.0 in, 200.0 showing
Saddle on rails    9.0 back
Hands miss by      1.0 (0.4 back, 0.8 high)
Saddle misses by   0.1
Verdict            MATCH
The steerer wasn't checked. This setup needs at least 65.0 of it.

2. Marta Oyen on Spare 54
Lengths are in mm. The tolerance is 1.0 at the hands and 2.0 at the saddle.
Stem               Track 130 (130.0 at -17°)
Stem clamp         40.0 high, one way up
Spacers            37.0 = 3 x 10.0 + 3 x 2.0 + 2 x 0.5
Seat post          Setback 350
Post size          27.2 x 350.0, 25.0 setback
Post's own limits  100.0 to 280.0 deep
Post depth         150.0 in, 200.0 showing
Saddle on rails    9.0 back
Hands miss by      0.5 (0.4 forward, 0.1 high)
Saddle misses by   0.1
Verdict            MATCH
The steerer wasn't checked. This setup needs at least 82.0 of it.

3. Marta Oyen on Spare 54
Lengths are in mm. The tolerance is 1.0 at the hands and 2.0 at the saddle.
Stem               Track 130 (130.0 at -17°)
Stem clamp         40.0 high, one way up
Spacers            28.5 = 2 x 10.0 + 17 x 0.5
Seat post          Setback 350
Post size          27.2 x 350.0, 25.0 setback
Post's own limits  100.0 to 280.0 deep
Post depth         150.0 in, 200.0 showing
Saddle on rails    9.0 back
Hands miss by      0.1
Saddle misses by   0.1
Verdict            MATCH
The steerer wasn't checked. This setup needs at least 73.5 of it.

4. Marta Oyen on Spare 54
Lengths are in mm. The tolerance is 1.0 at the hands and 2.0 at the saddle.
Stem               Track 130 (130.0 at -17°)
Stem clamp         40.0 high, one way up
Spacers            37.0 = 3 x 10.0 + 1 x 0.5 + 19 x 0.3 + 4 x 0.2
Seat post          Setback 350
Post size          27.2 x 350.0, 25.0 setback
Post's own limits  100.0 to 280.0 deep
Post depth         150.0 in, 200.0 showing
Saddle on rails    9.0 back
Hands miss by      0.5 (0.4 forward, 0.1 high)
Saddle misses by   0.1
Verdict            MATCH
The steerer wasn't checked. This setup needs at least 82.0 of it.

5. Marta Oyen on Spare 54
Lengths are in mm. The tolerance is 1.0 at the hands and 2.0 at the saddle.
Stem               Alloy 120 (120.0 at -6°)
Stem clamp         40.0 high, either way up
Spacers            20.0 = 2 x 10.0
Seat post          Setback 350
Post size          27.2 x 350.0, 25.0 setback
Post's own limits  100.0 to 280.0 deep
Post depth         150.0 in, 200.0 showing
Saddle on rails    9.0 back
Hands miss by      0.8 (0.2 forward, 0.7 high)
Saddle misses by   0.1
Verdict            MATCH
The steerer wasn't checked. This setup needs at least 65.0 of it.

6. Marta Oyen on Spare 54
Lengths are in mm. The tolerance is 1.0 at the hands and 2.0 at the saddle.
Stem               Track 110 (110.0 at -17°)
Stem clamp         40.0 high, one way up
Spacers            20.0 = 2 x 10.0
Seat post          Setback 350
Post size          27.2 x 350.0, 25.0 setback
Post's own limits  100.0 to 280.0 deep
Post depth         150.0 in, 200.0 showing
Saddle on rails    9.0 back
Hands miss by      0.9 (0.4 back, 0.7 high)
Saddle misses by   0.1
Verdict            MATCH
The steerer wasn't checked. This setup needs at least 65.0 of it.

7. Marta Oyen on Spare 54
Lengths are in mm. The tolerance is 1.0 at the hands and 2.0 at the saddle.
Stem               Track 130 (130.0 at -17°)
Stem clamp         40.0 high, one way up
Spacers            30.0 = 3 x 10.0
Seat post          Setback 350
Post size          27.2 x 350.0, 25.0 setback
Post's own limits  100.0 to 280.0 deep
Post depth         150.0 in, 200.0 showing
Saddle on rails    9.0 back
Hands miss by      0.7 (0.4 back, 0.5 high)
Saddle misses by   0.1
Verdict            MATCH
The steerer wasn't checked. This setup needs at least 75.0 of it.

8. Marta Oyen on Spare 54
Lengths are in mm. The tolerance is 1.0 at the hands and 2.0 at the saddle.
Stem               Track 130 (130.0 at -17°)
Stem clamp         40.0 high, one way up
Spacers            18.0 = 1 x 10.0 + 40 x 0.2
Seat post          Setback 350
Post size          27.2 x 350.0, 25.0 setback
Post's own limits  100.0 to 280.0 deep
Post depth         150.0 in, 200.0 showing
Saddle on rails    9.0 back
Hands miss by      0.2 (0.2 forward)
Saddle misses by   0.1
Verdict            MATCH
The steerer wasn't checked. This setup needs at least 63.0 of it.

Take from the truck:
1 x stem Alloy 120 (120.0 at -6°), 40.0 high, either way up
1 x stem Track 110 (110.0 at -17°), 40.0 high, one way up
1 x stem Track 120 (120.0 at -17°), 40.0 high, one way up
5 x stem Track 130 (130.0 at -17°), 40.0 high, one way up
18 x spacer 10.0
3 x spacer 2.0
20 x spacer 0.5
19 x spacer 0.3
44 x spacer 0.2
8 x post Setback 350, 27.2 x 350.0, 25.0 setback, 100.0 to 280.0 deep

Matches: 8 of 8.
