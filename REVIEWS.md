# Reviews

## 2027-01-06: independent review
No wrong count, position or sample was found, and no panic. What was tried:
- All four commands against a new model, on 2,000 maps with shared borders, holes and islands, and
  with coordinates around 2^31, 2^63, 2^127 and 10^50. Also `stet test --for 5m`.
- Repeated rings, spikes, odd names, line endings and options, links, pipes and a full disk.
- Up to two million corners, as stacks, strips, stars, combs and parcels, and up to 10,000 digits.

### Bugs, all since fixed
1. **A sample takes minutes because of shapes that are nowhere near its points.** The file has the
   rectangle from 0,-1000000 to 10000000,-10, and 10,000 small lots, from 0,100i to 1000,100i+50.
   `sample FILE 100000` took 222 s. It should take about 1 s: README.md says that the time depends
   on the edges that a point's column crosses, and nearly all of these columns cross two. With the
   rectangle pointing west, it's 100 times as fast.
2. **Counting takes quadratic time if many shapes lie over one another's columns.** The file has
   the triangles `i,-10i 10000000+i,-10i 10000000+i,5-10i`. `count` took 75 s for a million
   corners, where README.md says about 10 s, and 311 s for two million.
3. **A sample goes on after its output is lost.** `sample farm.txt 10000000 > /dev/full` should stop
   at once. It drew points for 57 s, and then exited with 101, which README.md gives only for a
   failed check inside the program.

### For the owner to decide, all since settled
This is how the review found them. README.md and NOTES.md have today's rules.
- **Every lookup pays for each edge that its column crosses,** as README.md says. Among 10,000
  slanted strips that run the whole width, that's 45 ms a point, or over 7 minutes for a sample of
  10,000. It comes from numbering by x and then by y. Numbering shape by shape would avoid it, but
  would change every position and every seed's sample.
- **A hole that fills its whole polygon is accepted,** and the polygon counts as 0. Pasting an
  outline as its own hole is more likely a mistake, and could be refused.
- **`#` starts a comment even inside a word,** so `region plot#1` is named `plot` with no warning. A
  comment also runs past a lone carriage return, so in a file with mixed line endings it can hide a
  `hole`. Both could be refused.
- **The last of two `--region` options wins,** so `-r west -r east` samples only east. It could be
  refused, or mean both.
- **A spike with no width may pass through an edge if it has a corner there,** and is refused if it
  hasn't. No count changes either way.
- **A file that's cut short can still be valid,** since the format has no last line.
- **Two unlikely inputs are slow.** A triangle with 10,000-digit corners takes 24 s to count, and a
  ring that goes back and forth along one line 8,000 times takes 21 s.

## 2027-01-07: independent review, after waves and several regions
No wrong count, position, share or sample was found, and no panic. One command is needlessly slow.
What was tried:
- All six commands against a new model that visits every point and has its own copy of the draw, on
  17,900 maps with holes, islands, spikes and shared borders. They had random skip lists, choices of
  regions and line endings, and coordinates around 2^63, 2^127 and 10^50. Another 100,000 maps that
  the model calls invalid were all refused.
- Odd names and options, a command's output piped back as a list, lists that are joined or cut
  short, links, closed input and a full disk.
- Two waves over 400 to 90,000 regions, as tiles, scattered parcels, rings, strips and slices of a
  pie. Also skip lists of up to a million points, and a SIZE of 10^40.

### Bugs, since fixed
1. **A small sample takes minutes if it has a long skip list.** The file has 10,000 slanted strips:
   ```
   awk 'BEGIN { for (i = 0; i < 10000; i++) { y = 100 * i
     printf "region r%d\npolygon 0,%d 10000000,%d 10000000,%d 0,%d\n", i, y, y+33333, y+33433, y+100
   } }' > strips
   gridpoints stratify strips 10000 -s 1 > wave1    # 0.3 s
   gridpoints sample strips 10 -s 2 --skip wave1    # 117 s
   ```
   It should take about 4 s. Without `--skip` it prints the same ten lines in 0.4 s, and
   `allocate strips 10000 --skip wave1` checks and skips the same list in 3.3 s. Even a SIZE of 0
   takes 114 s. With 400 regions as rings around one center (200,000 corners), ten points after a
   wave of 50,000 took 121 s, where `stratify` took 5.6 s with that list. On a map of 400 square
   districts, a list of 100,000 adds only 5 s. README.md's bound, that a listed point costs less than
   a drawn one, does hold. But the cost that the owner accepted among long strips was for points
   that are asked for, and here that's ten.

### For the owner to decide
The first three follow the rules for skip lists, and exit with 0, but can send a team back to a point
that it has visited. map.txt is the one in README.md.
- **Joining two waves loses a point if the first has no final line ending,** as when an editor or a
  shell's `$(…)` drops it. Two lines of three fields become one of five, as in
  `11 2,2 west17 4,0 east`. Only 2,2 is skipped, and `sample map.txt 17 -s 3` then drew 4,0 again.
  A line of five fields could be refused unless its last two are whole numbers.
- **A line of three or five points skips only the second.** With `0,0 1,1 2,2`, written like a ring's
  corners, 0,0 and 2,2 were still drawn. A line of two or four is refused. It could be refused
  whenever its first field isn't a whole number.
- **A skip list that's cut short or emptied is accepted.** `5,123` cut to `5,12` skips the wrong
  point. In `sample map.txt 2 --skip wave1 > wave1`, the shell empties the list first, and nothing is
  skipped. The number of skipped points could be reported on standard error.
- **A region with a comma in its name can be dropped without a word.** With regions `a`, `b` and
  `a,b`, naming all three as `-r a,b,a,b` samples only `a` and `b`, and exits with 0. That follows
  the open question in NOTES.md, but goes against its rules 10 and 14. A list that could be read in
  two ways could be refused.

## 2027-01-07: second review of the same code, where the last one didn't look
No wrong count, position, share or sample was found, and no panic. Two more cases are needlessly
slow, and the last review's bug is still open. Times are single runs of the released program.
What was tried:
- Whether a refusal tells the truth: on 48,900 refused maps, the line, edges and place that it names
  really have that fault.
- Those maps and 11,100 valid ones, sheared, mirrored, stretched and moved by huge amounts. The same
  ones were refused, and the rest kept their counts and each point's region. `stet build` and
  `stet release` gave the same samples.
- Audits: 1,500 samples matched builds of 0967d44 (the first version), de1aea1 and f7450dd. So did
  skip lists and `stratify`, against f7450dd.
- Fairness over 20,000 consecutive seeds, between neighboring seeds, between twin regions, and for
  totals around 2^64 and 2^128.
- 60,000 shapes files and skip lists with damaged bytes, odd spellings of options, 100,000 operands,
  non-blocking pipes, signals, and a closed or full standard error.
- Slivers and far-apart islands of up to 1,000 digits, a coast of 500,000 corners, and drawing all
  of 9 million points and then skipping all but three.

### Bugs, since fixed
1. **Sampling one rectangle takes minutes because of its neighbors' corners.** A road runs north,
   with 20,000 lots on each side:
   ```
   awk 'function box(a, b, c, d) { print "polygon", a "," b, c "," b, c "," d, a "," d }
     BEGIN { print "spacing 10,10\nregion road"; box(0, 0, 20, 400000); print "region lots"
       for (y = 0; y < 400000; y += 20) { box(-30, y, 0, y + 20); box(20, y, 50, y + 20) } }' > street
   gridpoints sample street 20000 -r road -s 1    # 96 s
   ```
   It should take about 1 s. The road has four edges, and without the lots the same 20,000 lines
   take 0.06 s. With x and y swapped, the whole map takes 0.8 s. README.md says that "`stratify`
   only pays for the edges of each point's own region". But with each lot as a region of its own,
   `stratify street 20000 --min 0 -s 1` took 51 s, and 1.1 s with x and y swapped. With 2,000 lots
   on each side, 10,000 points of the road still take 5 s.
2. **Skipping a large wave takes `stratify` 50 times as long as drawing it did.** With the last
   review's 10,000 strips:
   ```
   gridpoints stratify strips 200000 -s 1 > wave1         # 1.4 s
   gridpoints stratify strips 10000 -s 2 --skip wave1     # 74 s, and 0.3 s without the list
   ```
   It should take a few seconds, since drawing both waves at once takes under 2 s. After a wave of
   500,000, it took 4 minutes on a busy machine. README.md's bound for a listed point does hold.
   The last review took `allocate` and `stratify` as the measure of a quick skip, so making `sample`
   as fast as them would leave this.

### For the owner to decide
The first three follow the format's rules, and give a wrong map with exit code 0.
- **Commenting out a ring's first line hands its other lines to the ring before it.** After
  `polygon 0,0 40,0 40,40 0,40` come the lines `hole 10,10 20,10` and `20,20 10,20`. With a `#`
  before `hole`, the square gains two corners and has 1,381 points, where it has 1,681 without the
  hole. Corners that follow a commented-out `polygon` or `hole` could be refused.
- **Joining two shapes files loses a region if the first ends in a comment with no line ending.**
  `cat a b | gridpoints count -` then reads `… # fieldregion b`, and b's polygons count as a's.
- **A comment still hides a hole behind a rarer line break:** U+2028, U+0085, a form feed or a
  vertical tab, which some editors show as a new line. The square and hole from the ticket on
  carriage returns have 25 points, and not 24. These characters could be refused in a comment.
- **A fresh seed can be lost.** `sample map.txt 2 2> /dev/full`, or with `2>&-`, prints its sample and
  exits with 0, so it can't be drawn again for an audit. It could exit with 2, as for lost output.
- **Lost output is only noticed after a few hundred points,** though NOTES.md says "as soon as".
  `sample strips 10000 -s 1 > /dev/full` stops after 10 s, and a comb of 100,000 teeth after 106 s.
  On the strips, `| head -1` waits 10 s for its line too.
- **`--help > /dev/full` exits with 101,** which README.md gives only for a failed check.
