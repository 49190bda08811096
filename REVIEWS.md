# Reviews

## 2027-01-06: independent review
No wrong count, position or sample was found, and no panic. What was tried:
- All four commands against a new model, on 2,000 maps with shared borders, holes and islands, and
  with coordinates around 2^31, 2^63, 2^127 and 10^50. Also `stet test --for 5m`.
- Repeated rings, spikes, odd names, line endings and options, links, pipes and a full disk.
- Up to two million corners, as stacks, strips, stars, combs and parcels, and up to 10,000 digits.

### Bugs, all since fixed
1. **A sample takes minutes because of shapes that are nowhere near its points.** The file has the
   rectangle from 0,-1000000 to 10000000,-10, and 10,000 small lots, from 0,100i to 1000,100i+50.
   `sample FILE 100000` took 222 s. It should take about 1 s: README.md says that the time depends
   on the edges that a point's column crosses, and nearly all of these columns cross two. With the
   rectangle pointing west, it's 100 times as fast.
2. **Counting takes quadratic time if many shapes lie over one another's columns.** The file has
   the triangles `i,-10i 10000000+i,-10i 10000000+i,5-10i`. `count` took 75 s for a million
   corners, where README.md says about 10 s, and 311 s for two million.
3. **A sample goes on after its output is lost.** `sample farm.txt 10000000 > /dev/full` should stop
   at once. It drew points for 57 s, and then exited with 101, which README.md gives only for a
   failed check inside the program.

### For the owner to decide, all since settled
This is how the review found them. README.md and NOTES.md have today's rules.
- **Every lookup pays for each edge that its column crosses,** as README.md says. Among 10,000
  slanted strips that run the whole width, that's 45 ms a point, or over 7 minutes for a sample of
  10,000. It comes from numbering by x and then by y. Numbering shape by shape would avoid it, but
  would change every position and every seed's sample.
- **A hole that fills its whole polygon is accepted,** and the polygon counts as 0. Pasting an
  outline as its own hole is more likely a mistake, and could be refused.
- **`#` starts a comment even inside a word,** so `region plot#1` is named `plot` with no warning. A
  comment also runs past a lone carriage return, so in a file with mixed line endings it can hide a
  `hole`. Both could be refused.
- **The last of two `--region` options wins,** so `-r west -r east` samples only east. It could be
  refused, or mean both.
- **A spike with no width may pass through an edge if it has a corner there,** and is refused if it
  hasn't. No count changes either way.
- **A file that's cut short can still be valid,** since the format has no last line.
- **Two unlikely inputs are slow.** A triangle with 10,000-digit corners takes 24 s to count, and a
  ring that goes back and forth along one line 8,000 times takes 21 s.

## 2027-01-07: independent review, after waves and several regions
No wrong count, position, share or sample was found, and no panic. One command is needlessly slow.
What was tried:
- All six commands against a new model that visits every point and has its own copy of the draw, on
  17,900 maps with holes, islands, spikes and shared borders. They had random skip lists, choices of
  regions and line endings, and coordinates around 2^63, 2^127 and 10^50. Another 100,000 maps that
  the model calls invalid were all refused.
- Odd names and options, a command's output piped back as a list, lists that are joined or cut
  short, links, closed input and a full disk.
- Two waves over 400 to 90,000 regions, as tiles, scattered parcels, rings, strips and slices of a
  pie. Also skip lists of up to a million points, and a SIZE of 10^40.

### Bugs
1. **A small sample takes minutes if it has a long skip list.** The file has 10,000 slanted strips:
   ```
   awk 'BEGIN { for (i = 0; i < 10000; i++) { y = 100 * i
     printf "region r%d\npolygon 0,%d 10000000,%d 10000000,%d 0,%d\n", i, y, y+33333, y+33433, y+100
   } }' > strips
   gridpoints stratify strips 10000 -s 1 > wave1    # 0.3 s
   gridpoints sample strips 10 -s 2 --skip wave1    # 117 s
   ```
   It should take about 4 s. Without `--skip` it prints the same ten lines in 0.4 s, and
   `allocate strips 10000 --skip wave1` checks and skips the same list in 3.3 s. Even a SIZE of 0
   takes 114 s. With 400 regions as rings around one center (200,000 corners), ten points after a
   wave of 50,000 took 121 s, where `stratify` took 5.6 s with that list. On a map of 400 square
   districts, a list of 100,000 adds only 5 s. README.md's bound, that a listed point costs less than
   a drawn one, does hold. But the cost that the owner accepted among long strips was for points
   that are asked for, and here that's ten.

### For the owner to decide
The first three follow the rules for skip lists, and exit with 0, but can send a team back to a point
that it has visited. map.txt is the one in README.md.
- **Joining two waves loses a point if the first has no final line ending,** as when an editor or a
  shell's `$(…)` drops it. Two lines of three fields become one of five, as in
  `11 2,2 west17 4,0 east`. Only 2,2 is skipped, and `sample map.txt 17 -s 3` then drew 4,0 again.
  A line of five fields could be refused unless its last two are whole numbers.
- **A line of three or five points skips only the second.** With `0,0 1,1 2,2`, written like a ring's
  corners, 0,0 and 2,2 were still drawn. A line of two or four is refused. It could be refused
  whenever its first field isn't a whole number.
- **A skip list that's cut short or emptied is accepted.** `5,123` cut to `5,12` skips the wrong
  point. In `sample map.txt 2 --skip wave1 > wave1`, the shell empties the list first, and nothing is
  skipped. The number of skipped points could be reported on standard error.
- **A region with a comma in its name can be dropped without a word.** With regions `a`, `b` and
  `a,b`, naming all three as `-r a,b,a,b` samples only `a` and `b`, and exits with 0. That follows
  the open question in NOTES.md, but goes against its rules 10 and 14. A list that could be read in
  two ways could be refused.
