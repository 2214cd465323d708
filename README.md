# Small Tables, Short Detours

`detours` builds Thorup-Zwick routing tables for a network, and shows how much memory they save in
return for routes that are at most three times as long as the shortest.

Some routers are *landmarks*. A router's table has entries for only the landmarks and its *cluster*,
which is the routers that are closer to it than to any landmark. A destination's *label* names its
nearest landmark, and that landmark's port toward it. A packet heads for the label's landmark until
it meets a router that knows the destination. Its *stretch* is its route's length over the shortest.

## Running it
Build it with `stet build -o detours`. A network is a text file, or `-` for standard input, with a
line `ROUTER ROUTER [LENGTH]` for each two-way link, and `#` before a comment.

Follow a packet, and look inside a router:

    $ ./detours trace networks/campus.txt chem math --at north --at south --at east
    Landmarks: 3 (north, east, south)
    Label of math: router 15, landmark 2 (south), down port 1

    Hop  At       Port  To       So far  Why
      1  chem        0  biology       1  not in its cluster, so head for the label's landmark
      2  biology     0  south         3  not in its cluster, so head for the label's landmark
      3  south       1  physics       4  it's the label's landmark, so take the label's port
      4  physics     1  math          5  the destination is in its cluster

    Arrived after 4 hops, with length 5.
    A shortest path has length 2: chem math
    Stretch: 2.500

    $ ./detours table networks/campus.txt library --at north --at south --at east
    Label of library: router 3, landmark 0 (north), down port 2

    Entry       Name     Port  Next   Bits
    landmark 0  north       0  north  0
    landmark 1  east        0  north  0
    landmark 2  south       0  north  0
    router 8    arts        1  arts   01000 1
    router 14   music       1  arts   01110 1
    router 17   theater     1  arts   10001 1

    Header: 39 bits
    Landmarks: 3 x 1 = 3 bits
    Cluster: 3 x (5 + 1) = 18 bits
    In all: 60 bits, against 17 for a full table

A campus is too small to save anything, so make up a larger `grid` or `internet`. The full table
here is the smallest plain one: a packed port for every destination, and nothing else.

    $ ./detours generate grid 20000 --longest 10 > city.txt
    $ ./detours compare city.txt
    Network: 20,000 routers and 39,717 links
    Packets: 10,000, between random routers. All arrived.

                Landmarks  Landmarks     Average     Largest  Memory  Label  Average  Average    Worst
    Pick        asked for     picked  table bits  table bits   saved   bits   length  stretch  stretch
    balanced           70         70     4,656.9      10,361   88.3%     24   308.61    1.050    2.030
    balanced          141        141     2,543.7       6,100   93.6%     25   305.68    1.041    1.968
    balanced          282        282     1,715.4       4,036   95.7%     26   303.12    1.030    1.968
    balanced          564        564     1,729.7       3,053   95.6%     27   301.23    1.022    1.951
    balanced        1,128      1,128     2,594.8       3,535   93.5%     28   299.77    1.015    1.742
    full table                          39,993.0      39,998             15   296.36    1.000    1.000

`./detours summary city.txt` shows one choice of landmarks in more detail.

## Knowing the neighbors
The campus packet took four hops, though a link joins chem to math. With `--neighbors`, a router's
cluster also takes in the routers that it's linked to:

    $ ./detours trace networks/campus.txt chem math --at north --at south --at east --neighbors
    Landmarks: 3 (north, east, south)
    Label of math: router 15, landmark 2 (south), down port 1

    Hop  At    Port  To    So far  Why
      1  chem     2  math       2  the destination is in its cluster

    Arrived after 1 hop, with length 2.
    A shortest path has length 2: chem math
    Stretch: 1.000

Here's what that costs, in the bits of the average table, the largest and all of them:

    $ ./detours generate internet 2000 > net.txt
    $ ./detours summary net.txt | grep -E 'Thorup|saves'
    Thorup-Zwick          249.8    1,751      499,503
    That saves 93.0% of the memory.
    $ ./detours summary net.txt --neighbors | grep -E 'Thorup|saves'
    Thorup-Zwick          265.9    2,241      531,793
    That saves 92.5% of the memory.

On the city's grid, most neighbors are in the cluster already, and the average only goes from 2,543.7
bits to 2,545.7.

Where lengths differ, a link can be longer than the route that a packet takes already. So a router gets
a new entry for a neighbor just when their link is no longer than that router's route to that neighbor
without the option. If the two are equal, it gets the entry. Each direction is judged by itself, and
landmarks follow the same rule. Nothing is printed about a link that's left out.

So no route is longer with `--neighbors` than without it, and the bound of three still holds. On
`generate internet 600 --longest 100`, 6,342 routes get shorter.

## Changing the landmarks
Save a run's landmarks, add one, and see what that did:

    $ ./detours landmarks city.txt > usual.txt
    $ head -n 3 usual.txt
    r2541 # nearest to 250 routers
    r1568 # nearest to 247 routers
    r309 # nearest to 158 routers

    $ ./detours change city.txt --at-file usual.txt --add r10000
    Network: 20,000 routers and 39,717 links
    Routers with another nearest landmark: 67

                         before    after
    Landmarks               141      142
    Average table bits  2,543.7  2,542.9
    Largest table bits    6,100    6,102
    Label bits               25       25

    Routes: 399,980,000, one each way for every joined pair of routers
    Same length: 398,914,002
    Shorter: 716,046, by 11.22 on average, and most from r12801 to r10275 (147 before, 99 after)
    Longer: 349,952, by 8.47 on average, and most from r2444 to r10275 (394 before, 450 after)

Those figures are exact, for every route. One more landmark makes some routes longer, because
packets for the routers around it now head for it. Follow the one that grew the most:

    $ ./detours trace city.txt r2444 r10275 --at-file usual.txt | grep Arrived
    Arrived after 133 hops, with length 394.
    $ ./detours trace city.txt r2444 r10275 --at-file usual.txt --add r10000 | grep Arrived
    Arrived after 151 hops, with length 450.

Then keep the new set, and compare the two. Random packets barely notice the difference.

    $ ./detours landmarks city.txt --at-file usual.txt --add r10000 > more.txt
    $ ./detours compare city.txt --at-file usual.txt --at-file more.txt
    Network: 20,000 routers and 39,717 links
    Packets: 10,000, between random routers. All arrived.

                Landmarks  Landmarks     Average     Largest  Memory  Label  Average  Average    Worst
    Pick        asked for     picked  table bits  table bits   saved   bits   length  stretch  stretch
    usual.txt         141        141     2,543.7       6,100   93.6%     25   305.68    1.041    1.968
    more.txt          142        142     2,542.9       6,102   93.6%     25   305.78    1.041    1.968
    full table                          39,993.0      39,998             15   296.36    1.000    1.000

Always save a changed list under another name. With `> usual.txt`, the shell would empty that file
before `detours` read it, and nothing can bring the list back. So that you notice, every command refuses
a list of no bytes at all, even beside `--at`, `--add` or another list. A list of only comments or blank
lines names no landmarks, and when there are none, `landmarks` prints the one line `# no landmarks`.

## Options and costs
| Option | Meaning |
|-|-|
| `-k N` | How many landmarks to pick. The default is the square root of the number of routers. |
| `--pick balanced` | The default, and Thorup and Zwick's method. It picks N at random, and adds more until no cluster has over 4/N of all the routers. |
| `--pick random`, `--pick hubs` | Exactly N, at random or those with the most links. The seed draws among hubs that tie for the last places. |
| `--at ROUTER` | Name the landmarks yourself, one `--at` each. Not for `compare`. |
| `--at-file FILE` | Name them in a file, or `-`, with one on each line and comments as in a network. It combines with `--at`, and neither goes with `-k` or `--pick`. |
| `--add ROUTER`, `--drop ROUTER` | Change the set that the other options give, once it's fully picked. Nothing is balanced again. Each can be repeated, and `change` needs at least one. Not for `compare`. |
| `--neighbors` | Add each router's neighbors to its cluster, unless the link is longer than the route. For `summary`, `compare`, `trace` and `table`. |
| `--seed N` | Make other random choices. |
| `--packets N` | How many packets `summary` and `compare` send, 10,000 by default. If that's enough, they send one for every pair of routers. |

`compare` takes `-k`, `--pick` and `--at-file` several times, and together. Each file gets a row after
the picked ones, and with only files there are no picked rows. The exit code is 1 if a traced packet
has no path, 2 for a mistake in the input, and 3 if the output couldn't be written.

Every command but `generate` and `landmarks` builds all the tables in memory. On four cores, `summary`
takes 1 to 11 seconds for a generated network of 200,000 routers. For a million it takes 15 seconds to
2 minutes, and up to 4 GB. Far fewer landmarks, or far more, take much more memory, and so do landmarks
that stand close together. Two shapes are much slower than their size suggests: a very long line, and
two hubs that each link to all routers.

Balancing a few landmarks is slow, even for `landmarks`, since it has to count each router's large
cluster. On a grid of 200,000, `-k 10` takes about a minute and `-k 5` about two, and with `--add` or
`--drop` any warning about memory comes only after that. `--pick random` is quick. So is a `-k` of 4 or
less, where no cluster can be too large.

`change` builds one set of tables at a time, so it needs about as much memory as `summary` does for
the costlier set. Adding or dropping one of the default landmarks takes under a second on the grid of
20,000, and up to about 10 seconds on one of 200,000. Larger changes take longer, since each router
with another nearest landmark costs a search of the network. Dropping the busiest hub of an internet
of 200,000 takes about a minute.

`--neighbors` adds a second or less to a grid or an internet of 200,000 routers, even with lengths of 1,
10 and 100, and hardly any memory. Judging a link costs about as much as sending a packet between its
ends, so it takes longer if many links join routers that are hundreds of hops apart. On a grid of 200,000
with as many long backup links between random routers, it adds 10 to 20 seconds.

More packets cost time, and hardly any memory, since they're sent about 250,000 at a time. On a grid
of 5,000 routers, `summary` sends one for every pair, 25 million in all, in about 20 seconds and 31 MB.

## What's proved, checked and tested
**Proved,** for every network and every choice of landmarks, with or without `--neighbors`
- If a path joins two routers, a packet gets from one to the other, by a route at most three times as
  long as that path, and forwarding it can't crash or loop (src/guarantee.stet). This is about the
  code that the commands call, on the packed tables that they build.
- A route follows the network's own links, and its length is the sum of theirs. Each hop is what that
  router decides from its table and the destination's label (src/route.stet).
- A table has an entry for each landmark in reach, and for each router that's closer to the table's
  owner than to any landmark. Those entries' ports start shortest paths, and toward a landmark it's the
  lowest port that does. Without `--neighbors`, the cluster lists no other router (src/definitions.stet,
  src/scheme.stet).
- A label names a nearest landmark, and a shortest way down from it (src/scheme.stet).
- `--neighbors` adds an entry, with the link's port, for each neighbor that isn't a landmark or in the
  cluster already. It leaves one out just when the link is longer than the router's route to that
  neighbor without the option. It adds nothing else, and changes no landmark or label
  (src/neighbors.stet).
- Where a path joins two routers, their route is no longer with `--neighbors` than without it
  (src/neighbors.stet).
- The lengths that the searches find, and that routes are measured against, are those of the shortest
  paths (src/shortest.stet, src/measure.stet).
- A report counts as many packets as were asked for, or as there are pairs if that's fewer, and every
  one of them arrived (src/measure.stet). Working out the number of pairs, and which routers each
  packet joins, are only tested.
- A packed table gives back what was put in it. Its bits are its header and its entries, and nothing
  more, and they're stored in as few 64-bit words as will hold them (src/routing_table.stet,
  src/bits.stet).
- A report's total and largest table bits are those of the stored tables (src/measure.stet). That a
  table uses the fewest bits that will do for a router's number and for a port is only tested.
- The network has just the routers and links that were read, and each link goes both ways. Of several
  links between two routers, only the shortest is kept, and none from a router to itself. A router
  that's named on the command line is found by its exact name (src/network.stet).
- `--pick hubs` never passes over a router for one with fewer links, and it and `random` give a list of
  exactly N (src/landmarks.stet). That none is listed twice, and that ties are drawn fairly, is only
  tested.
- A changed set has just the starting landmarks that weren't dropped and those that were added, each
  once and in order. It's refused just when an added router is in the starting set, or a dropped one
  isn't (src/landmarks.stet).
- An average of lengths is their total over their number, to the nearest hundredth, and an exact half
  rounds up (src/report.stet). Adding up the packets' lengths, and printing the digits, are only tested.
- `landmarks` never prints an empty list (src/report.stet).
- `change` counts every route that gets shorter or longer, and no other, with the lengths of the routes
  that `trace` follows without `--neighbors`. It adds up their differences exactly, and names the routes
  that shrank and grew the most. A tie goes to the lowest destination, and then the lowest source
  (src/change.stet, src/lengths.stet). Subtracting for "Same length" is only tested.

**Where the proofs stop**
- Forwarding a packet is proved to finish without a crash. For the other jobs, such as building the
  tables, adding neighbors and `change`, what's proved is that the answer is right if there is one. That
  they finish is only tested, and nothing is proved about how long they take.
- Delivery, that `--neighbors` lengthens no route, and that `change` has the lengths that `trace` has,
  are proved for paths of up to 2^63 / 3, which is over 700 million links of the greatest length.
- The proofs start once the files and options are read, and end before the report is worded. That each
  command acts on its options, such as `--neighbors`, is only tested.

**Enforced by the compiler**
- The function that decides a hop is given one table and one label, and can reach nothing else
  (src/forwarding.stet).
- The program can't read the clock, or draw a random number that doesn't come from the seed
  (src/main.stet).

**Checked as it runs,** besides being proved: each packet that has a path has to arrive within three
times the shortest length, or the program stops without a report. `change` sends no packets.

**Checked as it runs,** and not proved: with `--neighbors`, no cluster lists a router twice. That none
lists a landmark is proved, so no table has two entries for one router.

**Only tested**
- That a tie goes to the lowest landmark, and to the lowest port in a cluster or a label, and that no
  table has an entry twice without `--neighbors`, or one for another part of the network. Tables and
  labels are compared with a slow version written from the definitions (src/plain.tests), on generated
  networks, with and without `--neighbors`.
- Reading landmark files and refusing an empty one, the counts that `landmarks` prints, and that its
  list reads back as the same landmarks, tables and routes.
- That `change` holds one set of tables at a time. Its figures are also compared with sending a packet
  between every two routers, before and after, on generated networks.
- That a packet with no path is dropped where it starts, and the shortest path that `trace` names.
- The sizes of clusters, labels and full tables, the saving, the memory warning and the wording.
- The packets' total lengths, the other averages, the share of packets on a shortest path, and which
  stretch is the worst, and that sending packets in batches changes none of them.
- That memory doesn't grow with the number of packets.
- Reading networks, the options, picking landmarks and packets, and that a seed repeats a run.
- The limit on a balanced cluster. It doesn't count the entries that `--neighbors` adds, so those can
  take a cluster past it.
- A packet is sent between every two routers of generated networks, and of every one with four
  routers and lengths 1 or 2. test/large.sh runs each command on 90,000 routers, and slow/million.sh
  on a million. test/packets.sh sends 25 million packets.
- How long `--neighbors` takes, and picking four landmarks or fewer. test/waits.sh times both, on
  networks of many kinds.
