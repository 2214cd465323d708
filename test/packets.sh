#!/bin/sh
# Sends millions of packets through the built program, $PROGRAM. The figures are those that come of
# holding every packet at once, and many pairs tie for the worst stretch.
set -eu
"$PROGRAM" generate internet 5000 > internet

"$PROGRAM" summary internet --packets 1000000000 | tail -n 5 > out
diff out - << 'END'
Packets: 24,995,000, one each way for every joined pair of routers. All arrived.
On a shortest path: 62.6%
Average length: 5.30, against 4.81 for shortest paths
Average stretch: 1.109
Worst stretch seen: 3.000, from r282 to r2 (3 against 1)
END

"$PROGRAM" summary internet --packets 10000000 | tail -n 5 > out
diff out - << 'END'
Packets: 10,000,000, between random routers. All arrived.
On a shortest path: 62.0%
Average length: 5.31, against 4.82 for shortest paths
Average stretch: 1.111
Worst stretch seen: 3.000, from r1373 to r1941 (6 against 2)
END

"$PROGRAM" compare internet --packets 1000000 -k 70 -k 280 --seed 4 | tail -n 3 > out
diff out - << 'END'
balanced           70         79       334.6       3,312   96.2%     28     5.43    1.133    3.000
balanced          280        296       656.1       2,786   92.6%     30     5.30    1.105    3.000
full table                           8,972.2      39,992             13     4.82    1.000    1.000
END
