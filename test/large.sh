#!/bin/sh
# Runs each command of the built program, $PROGRAM, on networks of SIDE x SIDE routers.
# The program stops by itself if a packet is lost or takes too long a detour.
set -eu
side=${SIDE:-300}
routers=$((side * side))

expect_match() {
  grep -qE -- "$1" out || { echo "expected '$1', but got: $(cat out)"; exit 1; }
}

for shape in grid internet; do
  for longest in 1 100; do
    "$PROGRAM" generate $shape $routers --longest $longest > $shape-$longest
    "$PROGRAM" summary $shape-$longest > out
    expect_match '^That saves 9[5-9]\.[0-9]% of the memory'
    expect_match '^Packets: 10,000, between random routers. All arrived'
  done
done

# Both of these have links that are too long to take.
for network in grid-100 internet-100; do
  "$PROGRAM" summary $network --neighbors > out
  expect_match '^That saves 9[5-9]\.[0-9]% of the memory'
  expect_match '^Packets: 10,000, between random routers. All arrived'
done

"$PROGRAM" trace internet-1 $(tail -n 1 internet-1) --neighbors > out
expect_match '^Arrived after 1 hop,'

# Opposite corners of a square grid are two sides apart.
"$PROGRAM" trace grid-1 r0 r$((routers - 1)) | tr -d , > out
expect_match "^A shortest path has length $((2 * (side - 1))):"

"$PROGRAM" table internet-1 r0 --pick hubs -k 200 > out
expect_match '^Landmarks: 200 x '

# A saved set gives the same table, and a list of every router reads back too.
"$PROGRAM" landmarks grid-100 > saved
"$PROGRAM" table grid-100 r7 > out
"$PROGRAM" table grid-100 r7 --at-file saved | diff out -
"$PROGRAM" landmarks grid-100 --pick random -k $routers > out
"$PROGRAM" landmarks grid-100 --at-file - < out | diff out -

# Dropping the landmark that's nearest to the most routers moves just those. The route that grew the
# most has the same two lengths in a trace.
set -- $(tr -d , < saved | sort -k 5,5nr | head -n 1)
busiest=$1
"$PROGRAM" change grid-100 --drop $busiest | tr -d ',()' > out
expect_match "^Routers with another nearest landmark: $5\$"
set -- $(sed -n 's/^Longer: .* most from //p' out)
"$PROGRAM" trace grid-100 $1 $3 | tr -d , > out
expect_match "^Arrived after .* with length $4\.\$"
"$PROGRAM" trace grid-100 $1 $3 --drop $busiest | tr -d , > out
expect_match "^Arrived after .* with length $6\.\$"

# Nearly all of a grid's routers tie as hubs, so those should do about as well as random landmarks.
"$PROGRAM" generate grid 20000 --longest 10 | "$PROGRAM" summary - --pick hubs > out
expect_match '^That saves 9[0-9]\.[0-9]% of the memory'

# The middle of a star needs over 16 bits for a port, in its labels or in its own table.
awk 'BEGIN { for (i = 1; i < 100000; i++) print "middle", "tip" i }' > star
for landmark in middle tip99999; do
  "$PROGRAM" summary star --at $landmark > out 2> err
  expect_match '^On a shortest path: 100\.0%'
  [ ! -s err ] || { echo "these tables are small, but got: $(cat err)"; exit 1; }
done

# With its neighbors, a landmark in the middle has an entry for every tip.
"$PROGRAM" table star middle --at middle --neighbors | tail -n 2 > out
expect_match '^Cluster: 99,999 x \(17 \+ 17\)'

# The work is shared among threads, which mustn't show in the results.
"$PROGRAM" compare internet-1 -k $side --pick balanced --pick hubs > out
"$PROGRAM" compare - -k $side --pick balanced --pick hubs < internet-1 | diff out -
expect_match '^hubs +[0-9,]+ .* 9[5-9]\.[0-9]%'
"$PROGRAM" compare internet-1 -k $side --pick hubs --neighbors > out
expect_match '^hubs +[0-9,]+ .* 9[5-9]\.[0-9]%'
