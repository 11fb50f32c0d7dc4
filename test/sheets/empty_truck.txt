1. Marta Oyen on Spare 54
Lengths are in mm. The tolerance is 3.0 at the hands and 2.0 at the saddle.
Stem               none in stock
Stem clamp         -
Spacers            -
Seat post          none fits
Post size          -
Post's own limits  -
Post depth         -
Saddle on rails    -
Hands miss by      -
Saddle misses by   -
Verdict            no match

2. Marta Oyen on Spare 54
Lengths are in mm. The tolerance is 3.0 at the hands and 2.0 at the saddle.
Stem               none in stock
Stem clamp         -
Spacers            -
Seat post          none fits
Post size          -
Post's own limits  -
Post depth         -
Saddle on rails    -
Hands miss by      -
Saddle misses by   -
Verdict            no match

Take from the truck:
nothing

Matches: 0 of 2.
