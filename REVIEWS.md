# Reviews

## 2027-01-09, at f7affb3
I found one bug, which is about speed. No route, table or total was wrong. Times are on four cores.

### Bug: `--neighbors` takes minutes on an internet whose links cost 1, 10 and 100
Those are the usual costs for links of three speeds.

    ./detours generate internet 50000 | awk '{print $1, $2, 10^(NR%3)}' > costs.txt
    ./detours summary costs.txt --neighbors

| Routers | Without the option | With it |
|-|-|-|
| 25,000 | 0.3 s | 23 s |
| 50,000 | 0.7 s | 148 s |
| 100,000 | 1.7 s | stopped after 7 minutes, with nothing printed |

It should take seconds. A throwaway program that applies the same exact rule took 3 s for 25,000 routers
and 11 s for 50,000, on one core. It added just as many bits as `detours` did: 443,571 and 955,621.

README.md and NOTES.md admit that some networks are slow, but README.md's example is an exotic one, and
the run gives no warning. A wheel is slow too: with a hub, spokes of 1 and a rim of 100,000 links of 5,
`summary` takes 150 s with the option. Its time grows fourfold when the rim doubles.

### For the owner to decide
1. **`--neighbors` leaves out links without saying so.** This is the open question in NOTES.md, and it
   isn't rare. On costs.txt above, 43,064 of the 94,093 entries that the ticket asks for are left out, so
   the cost that a student sees is for about half of them. With `a b 7`, `a top 1`, `top b 1` and
   `--at top`, `trace` from a to b says only "not in its cluster". Should the output say why?
2. **The memory warning can miss tables of over 4 GB,** since it samples 64 routers. Give `hub` 3,000
   leaves, first in the file. Then link it to t0 to t599999, and each of those to one of 100 landmarks
   in turn. `summary` with those landmarks took 5.7 GB, and gave no warning.
3. **A slip in a name silently makes another router.** With `a b#slow 3` and `b c`, the `#` is part of a
   name, so a has no path to c. The same happens if one `b` is followed by U+FE0F, which is invisible.
   NOTES.md allows both.
4. **Standard input can be given twice, under two names.** `cat net.txt | ./detours summary -
   --at-file /dev/stdin` runs with no landmarks, where a second `-` would be refused.

### What I tried
- `summary`, `table`, `trace`, `change` and `landmarks` against a model written from the documents, on
  about 30,000 random networks of up to 33 routers. They had ties, repeated links, separate parts, the
  greatest lengths and from no landmarks to all, and most had `--neighbors`. The only difference was
  harmless: with lengths over a billion, "Worst stretch seen" may name a packet whose stretch is less
  than the worst by about one part in 10^18.
- Every example in README.md, the limit on a balanced cluster, and piping `landmarks` back in.
- Byte order marks, odd line ends, a line of 100 MB, names with dashes or wide characters, a file that's
  doubled, cut short or reached through a link, and repeated or extreme options.
- Time and memory with and without `--neighbors`: grids and internets of 200,000 routers with six ranges
  of lengths, a tree, a ring, a complete network, backup links, and 200,000 separate pairs.

## 2027-01-09, at b703c79
A second review, of what the first didn't try. I found one more bug, also about speed. The first
review's bug and questions are still open. Times are on four cores.

### Bug: `landmarks` takes minutes to pick a few landmarks

    ./detours generate grid 200000 --longest 10 > city.txt
    ./detours landmarks city.txt -k 4

That takes 168 s to print four lines. It should take under a second. Balancing adds landmarks until no
cluster has over 4/N of the routers, and with N of 4 or less no cluster can. So the answer is always that
of `--pick random`, which prints the same bytes in 0.1 s. Without `-k`, all of `summary` takes 4 s.

- It takes 46 s on a grid of 100,000, and 107 s on `generate internet 200000`. On city.txt, `-k 10`
  takes 43 s. README.md says only that few landmarks cost memory, and `landmarks` builds no tables.
- With `--add`, the memory warning is as late. `summary city.txt -k 4` warns of 36 GB after 0.2 s, but
  with `--add r5` it's silent for 166 s before it warns.

### For the owner to decide
1. **A lost landmark list passes for "no landmarks".** The ticket allows a file with no names, so these
   follow from it. Should an empty one get a warning?
   - `landmarks net.txt --at-file mine.txt --add r10000 > mine.txt` is the natural way to update a set.
     The shell empties the file first, so 141 landmarks become one, with exit code 0 and no message.
   - If `landmarks` is refused in `landmarks … | detours summary net.txt --at-file -`, then `summary`
     reports on no landmarks, and the pipe exits with 0.
2. **A heading becomes a link.** A first line of `source target`, or of counts such as `4 3` or `% 3 3`,
   is read as a link. With `4 3` above routers named by number, a false link can join two real routers.
   Only the counts on the report's first line show it.
3. **Sampled figures are rougher than 10,000 packets suggest,** since those share 100 destinations.
   NOTES.md warns only about the worst stretch. On `generate grid 5000 --longest 10`, with the default
   landmarks kept in a file, seeds 1 to 20 put 43.4% to 49.4% on a shortest path. The true share is 45.7%.
4. **With huge lengths, the last digits of "Average length" are wrong.** Link `h` to 4,999 leaves, each
   at 4,294,967,295, and run `summary --at h --packets 1000000000`. It gives 8,588,216,604.91, where the
   true average is 8,588,216,603.08. I think that's harmless.

### What I tried
- Every figure of `compare`, without `--neighbors`, against my own model: 13,000 rows on 2,600 networks
  of up to 400 routers, with all three picks, files, separate parts, and sizes around the powers of two.
  Some came from `generate`, whose networks were all connected and of the right size. Nothing differed.
- `summary` with each pick on ten shapes of up to 100,000 routers, such as fat trees, leaf and spine,
  rings of rings, hypercubes and islands. None took 3 s.
- README.md's times for `change` at 200,000 routers, the memory of `change`, `compare` and 30 million
  packets, and 20,000 uses of `--at` or `--drop`. All were fine.
- The same output on one, three and four cores.
- File names that are empty, folders, pipes or not UTF-8, closed standard input and output, misspelled
  options, and link lists in other programs' formats.
