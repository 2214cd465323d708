# Notes

## Rules that must always hold
1. If any path joins two routers, a packet gets from one to the other, by a route at most three times
   as long as the shortest. That's so whichever landmarks are picked, named, added or dropped.
2. Each hop is decided from only the current router's table and the destination's label.
3. A router has entries for only the landmarks and its own cluster, and never two for one router. With
   `--neighbors`, the cluster takes in each router that it's linked to, unless the link is longer than
   its route there without the option.
4. `--neighbors` makes no route longer, and has no effect on the landmarks, the labels, which packets
   are sent or the full table's figures.
5. The table bits that are shown are the bits that the routers really use, with nothing left out.
6. The same network, options and seed always give the same output.
7. With `--pick hubs`, no router that's left out has more links than one that's picked, and among
   equals none is favored for its place in the file.
8. However many packets are asked for, each is really sent and counted, and they don't fill memory.
9. `change` counts every route whose length changes, and no other, with the lengths that `trace` gives
   before and after.
10. A list from `landmarks`, read back on the same network, gives the same landmarks, tables and routes,
    even when there are no landmarks. A list of no bytes is refused, so a lost one never passes for that.
11. Every average of lengths is the true one, rounded to the nearest hundredth. An exact half rounds up.

## Other rules that a user would notice
### Reading files
- A length is a whole number from 1 to 4,294,967,295. A link without one has length 1.
- A name is any printable UTF-8 word that doesn't start with `#`. It may hold a zero-width joiner or
  non-joiner, but no other format character or special space. Names are matched exactly, so case
  matters, and é as one character and as two are different routers.
- A line ends with LF or CR LF. One with another kind of line break inside it is refused.
- Of several links between two routers, only the shortest counts. A link from a router to itself
  adds the router and no link. A network with no links is refused.
- A landmark file has the same rules for lines and names as a network. A fault in one is given with the
  file's name as typed, even `-`, and the line's number. One that holds only a space or a byte order
  mark isn't refused as empty, and names no landmarks.
- A second `--at-file` is refused, except by `compare`. So is a second input from `-`.

### Choosing landmarks
- A router that's named twice, by `--at`, a file, `--add` or `--drop`, counts once.
- `--add` is refused for a router that's in the starting set, and `--drop` for one that isn't. So their
  order doesn't matter, and giving one router to both is refused.
- Where all routers have the same number of links, `hubs` picks just what `random` does for the same
  count and seed. Where there's no tie to break, the seed doesn't change the hubs.
- `-k 0` is allowed. Where a part of the network has no landmark, its clusters hold the whole part.

### Tables and routes
- A network in several parts is accepted. Both kinds of table have entries only for their own part, and
  a packet for another part is dropped where it starts.
- Routers are numbered breadth first from the first one in the file, and landmarks in the same order.
  A router's ports are numbered from 0 in the order of its neighbors' numbers.
- Between equally near landmarks the lowest number wins, and between equally short paths the lowest
  port. A router that's exactly as far from a destination as its landmark is has no entry for it,
  unless `--neighbors` adds one.
- An entry that `--neighbors` adds has its link's port, even if a lower port is as short. A landmark
  uses such an entry in place of the label's port.

### Reports
- A table's size includes its header. Labels are counted separately, at one size for the network.
- Random packets share about √N destinations, so the worst stretch seen may not be the worst there is.
  All rows of `compare` use the same packets.
- Of several packets with the worst stretch, the first that was sent is named.
- Percentages are rounded down, so 100.0% means all.
- In `change`, gaining or losing a nearest landmark counts as having another, and the same landmark
  under a new number doesn't. Of several routes with the greatest difference, it names the one with the
  lowest destination number, and then the lowest source number.
- A closed output pipe, as with `| head`, ends the program quietly with 141.

### The memory warning
- The warning goes to standard error, and the work goes on. Its sample is of 64 routers. It leaves out
  the entries that `--neighbors` adds, which take less memory than the network's own links.
- Each set that tables are built for is judged by itself, so `compare` and `change` don't warn of their
  sum, and `generate` and `landmarks` never warn. With `--add` or `--drop`, only `change` warns of the
  starting set.
- Without `--add` or `--drop`, `--pick balanced` may warn twice: for the landmarks that it starts from,
  and for those that it ends with.
