# Notes

## Open questions about the spec
- Is `#hole # pond` a commented-out ring start? `hole # pond` starts a ring, so I took its `hole` to
  be alone, and corners after it are refused. The price is that `# hole #2` is one too.
- A region may be named like a point, such as `4,0`. A skip list's third field of `4,0` is then that
  name, as its waves need, so `1 2,2 4,0` skips only 2,2. Should such names be refused?

## Rules that must always hold
1. My counts are exact, however large the coordinates are.
2. A point on a border that regions share is assigned to exactly one of them: never two, never none.
3. If I turn a position into a point and back, I get the same position.
4. Every point of my region has a position, no other point has one, and they go by x and then by y.
5. A sample never repeats a point or has one that I skipped, and every available point is as likely
   as any other. In a stratified sample, that's any other of its region.
6. Shapes that make no sense are refused, and never given a count.
7. I don't wait for the points to be visited one by one.
8. The same file, options and seed give the same sample, line for line, in every later version, so
   that I can draw it again for an audit. The only exceptions are three inputs that used to be
   misread, and are now refused: corners after a commented-out ring start, a stray comma in a skip
   list's line, and a `--region` list that spells a name with a comma.
9. My file gives the same answers and line numbers, whichever line endings it has.
10. No region that I name, and no part of its name, is dropped without a word.
11. My regions' shares add up to exactly the size that I asked for. None is below its start or above
    what's available, and a stratified sample gives each region exactly its share.
12. With the same file, seed and options, a larger stratified sample has every point of a smaller one.
13. Each point that's assigned to a region I chose has exactly one position, and no other point is
    numbered or drawn.
14. Choosing every region prints the same lines as leaving `--region` out.
15. No point that I list outside a comment is lost without a word.

## Other rules
- A point on a shared border goes to the region that's listed first.
- Boundary points are numbered and sampled, each with the region that it's assigned to.
- Positions start at 1. Their order, by x and then by y, is worth its cost among long strips.
- A file is refused if polygons overlap or edges cross.
- A region's boundary is where it meets anything else. So the edge of a hole is boundary, and a seam
  between two of its own polygons is interior.
- A spike with no width holds no points, and nor does a stretch of outline that a hole runs along.
- A spike may pass through an edge only if it has a corner there.
- An outline or a hole that encloses no area is refused, and so is a file or region with no polygon.
- Holes of one polygon may touch each other and its outline, but may not overlap.
- A polygon's holes have to leave some of its area, even if islands fill them or its region has other
  polygons. Any area is enough, even with no grid point in it. The refusal gives the polygon's line.
  If the file has any other mistake, such as a misplaced hole, that one is reported first.
- The format has no last line, so a file that's cut short may still be accepted.
- Two unlikely inputs may take over 20 s to count: corners of 10,000 digits, and a ring that retraces
  one line 8,000 times.
- A corner may be repeated, so a ring may end with its first corner or leave it out.
- `spacing` and `offset` may each be given once, anywhere in the file. Spacing is at least 1.
- Region names are case-sensitive and unique, and have no control characters.
- `--region` doesn't change who gets a border point, and the whole file still has to be valid.
- A refusal speaks of "region 'east'" if just one is chosen, however often it's named. Otherwise it
  speaks of "the file" if all are chosen, and of "the chosen regions" if only some are.
- If any position or point in a command has no answer, nothing is printed.
- A sample that's larger than the number of available points is refused.
- A seed is from 0 to 2^64 - 1. With the same seed, a smaller sample is the start of a larger one.
- A sample stops as soon as its output can't be written. What was already written stays.
- Both files are read before either is checked, so a skip list that can't be read exits with 2 even
  if the shapes have a mistake. An unknown `--region` is reported before a wrong line of the list.
- A skip list is UTF-8, even in its comments and the fields that aren't read, and may start with a
  byte-order mark, like a shapes file.
- `stratify` reports a fresh seed only if it isn't refused.
