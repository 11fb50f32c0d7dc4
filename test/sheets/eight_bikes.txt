1. Rider1 on Spare 1
Lengths are in mm. The tolerance is 3.0 at the hands and 2.0 at the saddle.
Stem               Stem 120 (120.0 at -10°)
Stem clamp         40.0 high, either way up
Spacers            18.0 = 1 x 10.0 + 1 x 5.0 + 1 x 3.0
Seat post          Post 350
Post size          27.2 x 350.0, 0.0 setback
Post's own limits  100.0 to 280.0 deep
Post depth         166.6 in, 183.4 showing
Saddle on rails    6.4 back
Hands miss by      2.9 (2.3 forward, 1.6 low)
Saddle misses by   0.1
Verdict            MATCH

2. Rider2 on Spare 2
Lengths are in mm. The tolerance is 3.0 at the hands and 2.0 at the saddle.
Stem               Stem 130 (130.0 at -6°)
Stem clamp         40.0 high, either way up
Spacers            10.0 = 1 x 10.0
Seat post          Post 350
Post size          27.2 x 350.0, 25.0 setback
Post's own limits  100.0 to 280.0 deep
Post depth         129.7 in, 220.3 showing
Saddle on rails    3.7 forward
Hands miss by      0.8 (0.7 forward, 0.3 low)
Saddle misses by   0.1
Verdict            MATCH

3. Rider3 on Spare 3
Lengths are in mm. The tolerance is 3.0 at the hands and 2.0 at the saddle.
Stem               Stem 100 (100.0 at -10°)
Stem clamp         40.0 high, either way up
Spacers            5.0 = 1 x 5.0
Seat post          Post 350
Post size          27.2 x 350.0, 0.0 setback
Post's own limits  100.0 to 280.0 deep
Post depth         200.3 in, 149.7 showing
Saddle on rails    5.8 back
Hands miss by      2.1 (2.1 forward, 0.2 high)
Saddle misses by   0.1
Verdict            MATCH
The steerer wasn't checked. This setup needs at least 57.0 of it.

4. Rider4 on Spare 4
Lengths are in mm. The tolerance is 3.0 at the hands and 2.0 at the saddle.
Stem               Stem 110 (110.0 at -10°)
Stem clamp         40.0 high, either way up
Spacers            5.0 = 1 x 3.0 + 1 x 2.0
Seat post          Post 350
Post size          27.2 x 350.0, 25.0 setback
Post's own limits  100.0 to 280.0 deep
Post depth         131.5 in, 218.5 showing
Saddle on rails    1.3 forward
Hands miss by      0.5 (0.1 forward, 0.4 high)
Saddle misses by   0.1
Verdict            MATCH

5. Rider5 on Spare 5
Lengths are in mm. The tolerance is 3.0 at the hands and 2.0 at the saddle.
Stem               Stem 120 (120.0 at -17°)
Stem clamp         40.0 high, one way up
Spacers            23.0 = 1 x 20.0 + 1 x 3.0
Seat post          Post 400
Post size          27.2 x 400.0, 0.0 setback
Post's own limits  100.0 to 330.0 deep
Post depth         191.8 in, 208.2 showing
Saddle on rails    6.2 back
Hands miss by      1.4 (1.4 forward, 0.2 high)
Saddle misses by   0.1
Verdict            MATCH

6. Rider6 on Spare 6
Lengths are in mm. The tolerance is 3.0 at the hands and 2.0 at the saddle.
Stem               Stem 110 (110.0 at -6°)
Stem clamp         40.0 high, either way up
Spacers            10.0 = 1 x 10.0
Seat post          Post 400
Post size          27.2 x 400.0, 25.0 setback
Post's own limits  100.0 to 330.0 deep
Post depth         207.0 in, 193.0 showing
Saddle on rails    2.4 forward
Hands miss by      1.3 (0.3 back, 1.2 high)
Saddle misses by   0.1
Verdict            MATCH
The steerer wasn't checked. This setup needs at least 55.0 of it.

7. Rider7 on Spare 7
Lengths are in mm. The tolerance is 3.0 at the hands and 2.0 at the saddle.
Stem               Stem 120 (120.0 at -10°)
Stem clamp         40.0 high, either way up
Spacers            none
Seat post          Post 350
Post size          27.2 x 350.0, 15.0 setback
Post's own limits  100.0 to 280.0 deep
Post depth         139.1 in, 210.9 showing
Saddle on rails    1.5 back
Hands miss by      3.8 (3.6 forward, 1.1 high)
Saddle misses by   0.1
Verdict            no match
With the truck to itself, this bike would be a match.
The steerer wasn't checked. This setup needs at least 52.0 of it.

8. Rider8 on Spare 8
Lengths are in mm. The tolerance is 3.0 at the hands and 2.0 at the saddle.
Stem               Stem 100 (100.0 at -17°)
Stem clamp         40.0 high, one way up
Spacers            15.0 = 1 x 10.0 + 1 x 3.0 + 1 x 2.0
Seat post          Post 350
Post size          27.2 x 350.0, 15.0 setback
Post's own limits  100.0 to 280.0 deep
Post depth         135.0 in, 215.0 showing
Saddle on rails    0.3 back
Hands miss by      0.9 (0.8 forward, 0.3 high)
Saddle misses by   0.1
Verdict            MATCH

Take from the truck:
1 x stem Stem 100 (100.0 at -10°), 40.0 high, either way up
1 x stem Stem 100 (100.0 at -17°), 40.0 high, one way up
1 x stem Stem 110 (110.0 at -6°), 40.0 high, either way up
1 x stem Stem 110 (110.0 at -10°), 40.0 high, either way up
2 x stem Stem 120 (120.0 at -10°), 40.0 high, either way up
1 x stem Stem 120 (120.0 at -17°), 40.0 high, one way up
1 x stem Stem 130 (130.0 at -6°), 40.0 high, either way up
1 x spacer 20.0
4 x spacer 10.0
2 x spacer 5.0
4 x spacer 3.0
2 x spacer 2.0
2 x post Post 350, 27.2 x 350.0, 0.0 setback, 100.0 to 280.0 deep
2 x post Post 350, 27.2 x 350.0, 25.0 setback, 100.0 to 280.0 deep
1 x post Post 400, 27.2 x 400.0, 0.0 setback, 100.0 to 330.0 deep
1 x post Post 400, 27.2 x 400.0, 25.0 setback, 100.0 to 330.0 deep
2 x post Post 350, 27.2 x 350.0, 15.0 setback, 100.0 to 280.0 deep

Matches: 7 of 8.
