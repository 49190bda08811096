# Reviews

## 2027-01-06: independent review
No wrong count, position or sample was found, and no panic. What was tried:
- All four commands against a new model, on 2,000 maps with shared borders, holes and islands, and
  with coordinates around 2^31, 2^63, 2^127 and 10^50. Also `stet test --for 5m`.
- Repeated rings, spikes, odd names, line endings and options, links, pipes and a full disk.
- Up to two million corners, as stacks, strips, stars, combs and parcels, and up to 10,000 digits.

### Bugs, all since fixed
1. **A sample takes minutes because of shapes that are nowhere near its points.** The file has the
   rectangle from 0,-1000000 to 10000000,-10, and 10,000 small lots, from 0,100i to 1000,100i+50.
   `sample FILE 100000` took 222 s. It should take about 1 s: README.md says that the time depends
   on the edges that a point's column crosses, and nearly all of these columns cross two. With the
   rectangle pointing west, it's 100 times as fast.
2. **Counting takes quadratic time if many shapes lie over one another's columns.** The file has
   the triangles `i,-10i 10000000+i,-10i 10000000+i,5-10i`. `count` took 75 s for a million
   corners, where README.md says about 10 s, and 311 s for two million.
3. **A sample goes on after its output is lost.** `sample farm.txt 10000000 > /dev/full` should stop
   at once. It drew points for 57 s, and then exited with 101, which README.md gives only for a
   failed check inside the program.

### For the owner to decide, all since settled
This is how the review found them. README.md and NOTES.md have today's rules.
- **Every lookup pays for each edge that its column crosses,** as README.md says. Among 10,000
  slanted strips that run the whole width, that's 45 ms a point, or over 7 minutes for a sample of
  10,000. It comes from numbering by x and then by y. Numbering shape by shape would avoid it, but
  would change every position and every seed's sample.
- **A hole that fills its whole polygon is accepted,** and the polygon counts as 0. Pasting an
  outline as its own hole is more likely a mistake, and could be refused.
- **`#` starts a comment even inside a word,** so `region plot#1` is named `plot` with no warning. A
  comment also runs past a lone carriage return, so in a file with mixed line endings it can hide a
  `hole`. Both could be refused.
- **The last of two `--region` options wins,** so `-r west -r east` samples only east. It could be
  refused, or mean both.
- **A spike with no width may pass through an edge if it has a corner there,** and is refused if it
  hasn't. No count changes either way.
- **A file that's cut short can still be valid,** since the format has no last line.
- **Two unlikely inputs are slow.** A triangle with 10,000-digit corners takes 24 s to count, and a
  ring that goes back and forth along one line 8,000 times takes 21 s.
