#!/bin/sh
# Checks that the built program, $PROGRAM, doesn't keep a student waiting. Each limit is set by a run
# that's known to be quick, so that it holds on a slow or busy machine too.
set -eu

# Runs the program, saves what it prints in the file quick, and sets the limit for `in_time`.
set_pace() {
  start=$(date +%s)
  "$PROGRAM" "$@" > quick
  limit=$((2 * ($(date +%s) - start) + 10))
}

in_time() {
  timeout $limit "$PROGRAM" "$@" > out || { echo "$*: failed, or took over $limit s"; exit 1; }
}

check_neighbors() {
  set_pace summary "$@"
  in_time summary "$@" --neighbors
}

"$PROGRAM" generate internet 50000 | awk '{ print $1, $2, 10 ^ (NR % 3) }' > costs
check_neighbors costs

awk 'BEGIN { for (i = 0; i < 200000; i++) print "hub", i, 1 "\n" i, (i + 1) % 200000, 5 }' > wheel
check_neighbors wheel --at hub

# Whatever a network's shape, its links' lengths mustn't make the option slow.
"$PROGRAM" generate internet 30000 > internet
"$PROGRAM" generate grid 20000 > grid
awk 'BEGIN { for (i = 1; i < 20000; i++) print i, int(rand() * i) "\n" i, int(rand() * i) }' > mesh
awk 'BEGIN { for (i = 1; i < 400; i++) for (j = 0; j < i; j++) print i, j }' > complete
for shape in internet grid mesh complete; do
  for lengths in '10 ^ int(3 * x)' '2 ^ int(11 * x)' '1 + int(1e9 * x)' '(x < 0.8 ? 1 : 1e6)'; do
    awk "{ x = rand(); print \$1, \$2, $lengths }" $shape > "$shape with $lengths"
    check_neighbors "$shape with $lengths"
  done
done

# Where no cluster could have over 4/N of the routers, balanced landmarks are the random ones, and
# have to be as quick.
check_balancing() {
  set_pace landmarks "$@" --pick random
  in_time landmarks "$@"
  diff quick out
}

"$PROGRAM" generate grid 200000 --longest 10 > city
check_balancing city -k 4

# A cluster stays in its own part, so with P equal parts that's so for any N up to 4P.
for shape in grid internet; do
  for parts in 1 2 5; do
    "$PROGRAM" generate $shape $((200000 / parts)) --longest 10 > part
    for copy in $(seq $parts); do sed "s/r/$copy./g" part; done > "$parts of $shape"
    for count in 1 3 $((4 * parts)); do check_balancing "$parts of $shape" -k $count; done
  done
done
