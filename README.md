# Small Tables, Short Detours

A router in a large network can't keep an entry for every destination. `detours` is a command for
networking students that builds Thorup and Zwick's smaller routing tables for a network. It shows how
much memory they save, in return for routes that are at most three times as long as the shortest.

## Weighing the memory against the detours
Build the program, make up a city's grid of 20,000 routers, and ask for a summary:

    $ stet build -o detours
    $ ./detours generate grid 20000 --longest 10 > city.txt
    $ ./detours summary city.txt
    Network: 20,000 routers and 39,717 links
    Landmarks: 141
    Clusters: 127.8 routers on average, and 337 at most
    Labels: 25 bits

    Bits in a table      average  largest  all routers
    Thorup-Zwick         2,543.7    6,100   50,874,531
      header                89.0             1,780,000
      landmark entries     282.0             5,639,295
      cluster entries    2,172.8            43,455,236
    Full table          39,993.0   39,998  799,860,005
    That saves 93.6% of the memory.

    Packets: 10,000, between random routers. All arrived.
    On a shortest path: 35.1%
    Average length: 305.68, against 296.36 for shortest paths
    Average stretch: 1.041
    Worst stretch seen: 1.968, from r3177 to r922 (122 against 62)

These tables take 93.6% less memory than full ones, which have a packed port for every destination and
nothing else. The price is the *stretch*, which is a route's length over that of a shortest path. Here
the routes are about 4% longer on average, and the worst that was seen is nearly twice as long.

The saving comes from making a few routers *landmarks*. A router's table has entries for only the
landmarks and its *cluster*, which is the routers that are closer to it than to any landmark. A
destination's *label* names its nearest landmark, and that landmark's port toward it. A packet heads for
the label's landmark until it meets a router that knows the destination.

`compare` shows how the figures change with the number of landmarks:

    $ ./detours compare city.txt
    Network: 20,000 routers and 39,717 links
    Packets: 10,000, between random routers. All arrived.

                Landmarks  Landmarks     Average     Largest  Memory  Label  Average  Average    Worst
    Pick        asked for     picked  table bits  table bits   saved   bits   length  stretch  stretch
    balanced           70         70     4,656.9      10,361   88.3%     24   308.61    1.050    2.030
    balanced          141        141     2,543.7       6,100   93.6%     25   305.68    1.041    1.968
    balanced          282        282     1,715.4       4,036   95.7%     26   303.12    1.030    1.968
    balanced          564        564     1,729.7       3,053   95.6%     27   301.23    1.022    1.951
    balanced        1,128      1,128     2,594.8       3,535   93.5%     28   299.77    1.015    1.742
    full table                          39,993.0      39,998             15   296.36    1.000    1.000

## Following a packet
A network is a text file, or `-` for standard input, with a line `ROUTER ROUTER [LENGTH]` for each
two-way link. A word that starts with `#` begins a comment. You can write your own, or have `generate`
make up a `grid` or an `internet`.

The campus in networks/campus.txt is too small to save anything, but it's easy to follow. `trace` shows
each hop of one packet, and `table` looks inside a router:

    $ ./detours trace networks/campus.txt chem math --at north --at south --at east
    Landmarks: 3 (north, east, south)
    Label of math: router 15, landmark 2 (south), down port 1

    Hop  At       Port  To       So far  Why
      1  chem        0  biology       1  not in its cluster, so head for the label's landmark
      2  biology     0  south         3  not in its cluster, so head for the label's landmark
      3  south       1  physics       4  it's the label's landmark, so take the label's port
      4  physics     1  math          5  the destination is in its cluster

    Arrived after 4 hops, with length 5.
    A shortest path has length 2: chem math
    Stretch: 2.500

    $ ./detours table networks/campus.txt library --at north --at south --at east
    Label of library: router 3, landmark 0 (north), down port 2

    Entry       Name     Port  Next   Bits
    landmark 0  north       0  north  0
    landmark 1  east        0  north  0
    landmark 2  south       0  north  0
    router 8    arts        1  arts   01000 1
    router 14   music       1  arts   01110 1
    router 17   theater     1  arts   10001 1

    Header: 39 bits
    Landmarks: 3 x 1 = 3 bits
    Cluster: 3 x (5 + 1) = 18 bits
    In all: 60 bits, against 17 for a full table

## Knowing the neighbors
The campus packet took four hops, though a link joins chem to math. With `--neighbors`, a router's
cluster also takes in the routers that it's linked to:

    $ ./detours trace networks/campus.txt chem math --at north --at south --at east --neighbors
    Landmarks: 3 (north, east, south)
    Label of math: router 15, landmark 2 (south), down port 1

    Hop  At    Port  To    So far  Why
      1  chem     2  math       2  the destination is in its cluster

    Arrived after 1 hop, with length 2.
    A shortest path has length 2: chem math
    Stretch: 1.000

Here's what that costs, in the bits of the average table, the largest and all of them:

    $ ./detours generate internet 2000 > net.txt
    $ ./detours summary net.txt | grep -E 'Thorup|saves'
    Thorup-Zwick          249.8    1,751      499,503
    That saves 93.0% of the memory.
    $ ./detours summary net.txt --neighbors | grep -E 'Thorup|saves'
    Thorup-Zwick          265.9    2,241      531,793
    That saves 92.5% of the memory.

On the city's grid, most neighbors are in the cluster already, and the average only goes from 2,543.7
bits to 2,545.7.

Where lengths differ, a link can be longer than the route that a packet takes already. So a router gets
a new entry for a neighbor just when their link is no longer than that router's route to that neighbor
without the option. If the two are equal, it gets the entry. Each direction is judged by itself, and
landmarks follow the same rule. Nothing is printed about a link that's left out.

So no route is longer with `--neighbors` than without it, and the bound of three still holds. On
`generate internet 600 --longest 100`, 6,342 routes get shorter. The new entries don't count toward the
limit that `--pick balanced` sets on a cluster, so they can take a cluster past it.

## Changing the landmarks
Save a run's landmarks, add one, and see what that did:

    $ ./detours landmarks city.txt > usual.txt
    $ head -n 3 usual.txt
    r2541 # nearest to 250 routers
    r1568 # nearest to 247 routers
    r309 # nearest to 158 routers

    $ ./detours change city.txt --at-file usual.txt --add r10000
    Network: 20,000 routers and 39,717 links
    Routers with another nearest landmark: 67

                         before    after
    Landmarks               141      142
    Average table bits  2,543.7  2,542.9
    Largest table bits    6,100    6,102
    Label bits               25       25

    Routes: 399,980,000, one each way for every joined pair of routers
    Same length: 398,914,002
    Shorter: 716,046, by 11.22 on average, and most from r12801 to r10275 (147 before, 99 after)
    Longer: 349,952, by 8.47 on average, and most from r2444 to r10275 (394 before, 450 after)

Those figures are exact, for every route. One more landmark makes some routes longer, because
packets for the routers around it now head for it. Follow the one that grew the most:

    $ ./detours trace city.txt r2444 r10275 --at-file usual.txt | grep Arrived
    Arrived after 133 hops, with length 394.
    $ ./detours trace city.txt r2444 r10275 --at-file usual.txt --add r10000 | grep Arrived
    Arrived after 151 hops, with length 450.

Then keep the new set, and compare the two. Random packets barely notice the difference.

    $ ./detours landmarks city.txt --at-file usual.txt --add r10000 > more.txt
    $ ./detours compare city.txt --at-file usual.txt --at-file more.txt
    Network: 20,000 routers and 39,717 links
    Packets: 10,000, between random routers. All arrived.

                Landmarks  Landmarks     Average     Largest  Memory  Label  Average  Average    Worst
    Pick        asked for     picked  table bits  table bits   saved   bits   length  stretch  stretch
    usual.txt         141        141     2,543.7       6,100   93.6%     25   305.68    1.041    1.968
    more.txt          142        142     2,542.9       6,102   93.6%     25   305.78    1.041    1.968
    full table                          39,993.0      39,998             15   296.36    1.000    1.000

Always save a changed list under another name. With `> usual.txt`, the shell would empty that file
before `detours` read it, and nothing can bring the list back. So that you notice, every command refuses
a list of no bytes at all, even beside `--at`, `--add` or another list. A list of only comments or blank
lines names no landmarks, and when there are none, `landmarks` prints the one line `# no landmarks`.

## Options
| Option | Meaning |
|-|-|
| `-k N` | How many landmarks to pick. The default is the square root of the number of routers. |
| `--pick balanced` | The default, and Thorup and Zwick's method. It picks N at random, and adds more until no cluster has over 4/N of all the routers. |
| `--pick random`, `--pick hubs` | Exactly N, at random or those with the most links. The seed draws among hubs that tie for the last places. |
| `--at ROUTER` | Name the landmarks yourself, one `--at` each. Not for `compare`. |
| `--at-file FILE` | Name them in a file, or `-`, with one on each line and comments as in a network. It combines with `--at`, and neither goes with `-k` or `--pick`. |
| `--add ROUTER`, `--drop ROUTER` | Change the set that the other options give, once it's fully picked. Nothing is balanced again. Each can be repeated, and `change` needs at least one. Not for `compare`. |
| `--neighbors` | Add each router's neighbors to its cluster, unless the link is longer than the route. For `summary`, `compare`, `trace` and `table`. |
| `--seed N` | Make other random choices. |
| `--packets N` | How many packets `summary` and `compare` send, 10,000 by default. If that's enough, they send one for every pair of routers. |

`compare` takes `-k`, `--pick` and `--at-file` several times, and together. Each file gets a row after
the picked ones, and with only files there are no picked rows. The exit code is 1 if a traced packet
has no path, 2 for a mistake in the input, and 3 if the output couldn't be written.

## Limits to know about
- A heading such as `source target` is read as a link between two routers with those names. Put `#`
  before it, and check the counts of routers and links on a summary's first line.
- A slip in a name makes another router, with no warning. In `a b#slow`, the second router is `b#slow`,
  where `a b #slow` would be a link to `b` and a comment.
- Figures from random packets are estimates, and the share on a shortest path can be a few points off.
  With enough `--packets` for every pair of routers, they're exact.
- The program warns if the tables may need 4 GB or more, but the warning comes from a sample of the
  routers, and can miss. One network took 5.7 GB with no warning.

## Time and memory
Every command but `generate` and `landmarks` builds all the tables in memory. On four cores, `summary`
takes 1 to 11 seconds for a generated network of 200,000 routers. For a million it takes 15 seconds to
2 minutes, and up to 4 GB. Far fewer landmarks, or far more, take much more memory, and so do landmarks
that stand close together. Two shapes are much slower than their size suggests: a very long line, and
two hubs that each link to all routers.

Balancing a few landmarks is slow, even for `landmarks`, since it has to count each router's large
cluster. On a grid of 200,000, `-k 10` takes about a minute and `-k 5` about two, and with `--add` or
`--drop` any warning about memory comes only after that. `--pick random` is quick. So is a `-k` of 4 or
less, where no cluster can be too large.

`change` builds one set of tables at a time, so it needs about as much memory as `summary` does for
the costlier set. Adding or dropping one of the default landmarks takes under a second on the grid of
20,000, and up to about 10 seconds on one of 200,000. Larger changes take longer, since each router
with another nearest landmark costs a search of the network. Dropping the busiest hub of an internet
of 200,000 takes about a minute.

`--neighbors` adds a second or less to a grid or an internet of 200,000 routers, even with lengths of 1,
10 and 100, and hardly any memory. Judging a link costs about as much as sending a packet between its
ends, so it takes longer if many links join routers that are hundreds of hops apart. On a grid of 200,000
with as many long backup links between random routers, it adds 10 to 20 seconds.

More packets cost time, and hardly any memory, since they're sent about 250,000 at a time. On a grid
of 5,000 routers, `summary` sends one for every pair, 25 million in all, in about 20 seconds and 31 MB.

## What's proved and what's only tested
`stet prove --thorough` checks the proofs, and `stet test --thorough --scripts` runs the tests.

### Proved
The proofs are about the code that the commands run. They hold for every network and every choice of
landmarks, though those about routes stop at paths of 2^63 / 3, which is over 700 million links of the
greatest length.

- If a path joins two routers, a packet gets from one to the other without a crash or a loop, by a route
  at most three times as long as that path (src/guarantee.stet). It follows real links, and each hop
  comes from that router's table and the destination's label (src/route.stet).
- A table has an entry for each landmark in reach and each router in its cluster, and a label names a
  nearest landmark. Their ports start shortest paths (src/scheme.stet).
- `--neighbors` adds just the entries that are described above, and makes no route longer. The bound of
  three still holds, and no landmark or label changes (src/neighbors.stet).
- A packed table gives back what was put in it, and the total and largest table bits are those of the
  stored tables (src/routing_table.stet, src/memory.stet).
- Every packet that's counted has arrived, and is measured against the true length of a shortest path
  (src/packets.stet, src/detours.stet).
- `change` counts just the routes that get shorter or longer, adds up their differences exactly, and
  names those that changed the most (src/change.stet).
- `--pick hubs` never passes over a router for one with fewer links, and `--add` and `--drop` change just
  the landmarks that they name (src/landmarks.stet).

The compiler also makes sure that deciding a hop can reach nothing but one table and one label, and that
the program reads no clock and draws no random number except from the seed. As it runs, the program
checks again that each packet with a path arrives within the bound, and stops if one doesn't.

### Only tested
- The proofs start once the files and options are read, and end before a report is worded. Reading,
  wording, the memory warning and whether each command acts on its options are only tested.
- Apart from forwarding a packet, a job is only proved to be right if it finishes. That it does finish,
  and the time and memory that it takes, are only tested.
- The other figures are only tested. They include the saving, the sizes of clusters, labels and full
  tables, the averages, the worst stretch, and the shortest path that `trace` names.
- So are the random draws of landmarks and packets, the limit on a balanced cluster, most ties, dropping
  a packet that has no path, and reading a saved list back as the same landmarks.
- That no table has two entries for one router is tested, and with `--neighbors` it's also checked on
  every run.

The tests compare tables, labels and routes with a slow version that's written from the definitions
(src/plain.tests), on generated networks. Those in src/end_to_end/ run whole commands. The scripts in
test/ run the built program on large networks, and slow/million.sh runs it on a million routers.
