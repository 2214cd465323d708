# Notes

## Open questions
None.

## Rules that must always hold
1. Every packet arrives, if any path joins its two routers.
2. No route is more than three times as long as the shortest one.
3. Each hop is decided from only the current router's table and the destination's label.
4. A router has entries for only the landmarks and its own cluster, which with `--neighbors` takes in
   each router that it's linked to, unless the link is longer than its route there without the option.
5. The table bits that I'm shown are the bits that the routers really use, with nothing left out.
6. The same network, options and seed always give me the same output.
7. With `--pick hubs`, no router that's left out has more links than one that's picked, and among
   equals none is favored for its place in the file.
8. However many packets I ask for, each is really sent and counted, and they don't fill my memory.
9. `change` counts every route whose length changes, and no other, with the lengths that `trace` gives
   before and after.
10. A list from `landmarks`, read back on the same network, gives me the same landmarks, tables and
    routes, even when there are no landmarks.
11. Whatever I add or drop, every packet with a path arrives within three times the shortest.
12. With `--neighbors`, no table has two entries for one router.
13. `--neighbors` doesn't change the landmarks, the labels, the packets or the full table's figures, and
    a run without it doesn't pay for it.
14. No route is longer with `--neighbors` than without it.
15. A landmark list of no bytes is refused, so a lost list never passes for no landmarks.
16. Every average of lengths is the true one, rounded to the nearest hundredth. An exact half rounds up.

## Other rules that a user would notice
- A network in several parts is accepted. The promises hold within each part, and a packet for another
  part is dropped where it starts.
- A link may have a length. One without has length 1, so that a route's length is then its number of
  hops.
- A length is a whole number from 1 to 4,294,967,295.
- A name is any printable UTF-8 word that doesn't start with `#`. Case matters. It may hold
  a zero-width joiner or non-joiner, but no other format character or special space.
- Names are matched exactly, so two Unicode spellings of one, such as é as one character or as two,
  are two routers.
- A line ends with LF or CR LF. One with another kind of line break inside it is refused.
- Of several links between two routers, only the shortest counts. A link from a router to itself
  adds the router and no link. A network with no links is refused.
- Routers are numbered breadth first from the first one in the file, and landmarks in the same order.
  A router's ports are numbered from 0 in the order of its neighbors' numbers.
- Between equally near landmarks the lowest number wins, and between equally short paths the lowest
  port. A router that's exactly as far from a destination as its landmark is has no entry for it,
  unless `--neighbors` adds one.
- An entry that `--neighbors` adds has its link's port, even if a lower port is as short. A landmark
  uses such an entry in place of the label's port.
- Where all routers have the same number of links, `hubs` picks just what `random` does for the same
  count and seed. Where there's no tie to break, the seed doesn't change the hubs.
- A landmark file's comments, blank lines, line ends and names are as in a network. A fault in one is
  given with the file's name as typed, even `-`, and the line's number.
- A router that's named twice, by `--at`, a file, `--add` or `--drop`, counts once.
- A landmark file that holds only a space or a byte order mark isn't refused as empty. It names none.
- A second `--at-file` is refused, except by `compare`. So is a second input from `-`.
- `--add` and `--drop` are both judged against the starting set, so their order doesn't matter, and
  giving one router to both is refused.
- Gaining or losing a nearest landmark counts as having another. The same landmark under a new number
  doesn't.
- Of several routes with the greatest difference, `change` names the one with the lowest destination
  number, and then the lowest source number.
- `-k 0` is allowed. Where a part of the network has no landmark, its clusters hold the whole part.
- Both kinds of table have entries only for their own part of the network.
- A table's size includes its header. Labels are counted separately, at one size for the network.
- Random packets share about √N destinations, so the worst stretch seen may not be the worst there is.
  All rows of `compare` use the same packets.
- Of several packets with the worst stretch, the first that was sent is named.
- Percentages are rounded down, so 100.0% means all.
- If the tables are forecast to take 4 GB or more, a warning goes to standard error and the work goes
  on. The forecast is for the chosen landmarks, from a sample of 64 routers. `--pick balanced` may
  warn twice: for the landmarks that it starts from, and for those that it ends with. With `--add` or
  `--drop`, the warning is only for the changed set. `change`, like `compare`, holds one set of tables
  at a time, so it warns for each set by itself, and not for their sum. `generate` and `landmarks`
  build no tables, and never warn. The forecast leaves out the entries that `--neighbors` adds, which
  take less memory than the network's own links.
- Two shapes are slow, and aren't worth more code: a very long line, and two hubs that each link to
  all routers.
- A closed output pipe, as with `| head`, ends the program quietly with 141.
