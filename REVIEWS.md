# Reviews

## 2027-01-09, at f7affb3
I found one bug, which is about speed. No route, table or total was wrong. Times are on four cores.

### Bug: `--neighbors` takes minutes on an internet whose links cost 1, 10 and 100
Those are the usual costs for links of three speeds.

    ./detours generate internet 50000 | awk '{print $1, $2, 10^(NR%3)}' > costs.txt
    ./detours summary costs.txt --neighbors

| Routers | Without the option | With it |
|-|-|-|
| 25,000 | 0.3 s | 23 s |
| 50,000 | 0.7 s | 148 s |
| 100,000 | 1.7 s | stopped after 7 minutes, with nothing printed |

It should take seconds. A throwaway program that applies the same exact rule took 3 s for 25,000 routers
and 11 s for 50,000, on one core. It added just as many bits as `detours` did: 443,571 and 955,621.

README.md and NOTES.md admit that some networks are slow, but README.md's example is an exotic one, and
the run gives no warning. A wheel is slow too: with a hub, spokes of 1 and a rim of 100,000 links of 5,
`summary` takes 150 s with the option. Its time grows fourfold when the rim doubles.

### For the owner to decide
1. **`--neighbors` leaves out links without saying so.** This is the open question in NOTES.md, and it
   isn't rare. On costs.txt above, 43,064 of the 94,093 entries that the ticket asks for are left out, so
   the cost that a student sees is for about half of them. With `a b 7`, `a top 1`, `top b 1` and
   `--at top`, `trace` from a to b says only "not in its cluster". Should the output say why?
2. **The memory warning can miss tables of over 4 GB,** since it samples 64 routers. Give `hub` 3,000
   leaves, first in the file. Then link it to t0 to t599999, and each of those to one of 100 landmarks
   in turn. `summary` with those landmarks took 5.7 GB, and gave no warning.
3. **A slip in a name silently makes another router.** With `a b#slow 3` and `b c`, the `#` is part of a
   name, so a has no path to c. The same happens if one `b` is followed by U+FE0F, which is invisible.
   NOTES.md allows both.
4. **Standard input can be given twice, under two names.** `cat net.txt | ./detours summary -
   --at-file /dev/stdin` runs with no landmarks, where a second `-` would be refused.

### What I tried
- `summary`, `table`, `trace`, `change` and `landmarks` against a model written from the documents, on
  about 30,000 random networks of up to 33 routers. They had ties, repeated links, separate parts, the
  greatest lengths and from no landmarks to all, and most had `--neighbors`. The only difference was
  harmless: with lengths over a billion, "Worst stretch seen" may name a packet whose stretch is less
  than the worst by about one part in 10^18.
- Every example in README.md, the limit on a balanced cluster, and piping `landmarks` back in.
- Byte order marks, odd line ends, a line of 100 MB, names with dashes or wide characters, a file that's
  doubled, cut short or reached through a link, and repeated or extreme options.
- Time and memory with and without `--neighbors`: grids and internets of 200,000 routers with six ranges
  of lengths, a tree, a ring, a complete network, backup links, and 200,000 separate pairs.
