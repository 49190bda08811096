# Notes

## Rules that must always hold
1. My counts are exact, however large the coordinates are.
2. A point on a border that regions share is assigned to exactly one of them: never two, never none.
3. Each point that's assigned to a region I chose has exactly one position, and no other point is
   numbered or drawn. Positions go by x and then by y. If I turn one into a point and back, I get the
   same position.
4. Choosing every region prints the same lines as leaving `--region` out.
5. A sample never repeats a point or has one that I skipped, and every available point is as likely
   as any other. In a stratified sample, that's any other of its region.
6. The same file, options and seed give the same sample, line for line, in every later version, so
   that I can draw it again for an audit. The only exceptions are three inputs that used to be
   misread, and are now refused: corners after a commented-out ring start, a stray comma in a skip
   list's line, and a `--region` list that spells a name with a comma.
7. With the same file, seed and options, a larger sample has every point of a smaller one, whether
   or not it's stratified. If it isn't, it starts with the smaller one's lines.
8. My regions' shares add up to exactly the size that I asked for. None is below its start or above
   what's available, and a stratified sample gives each region exactly its share.
9. Nothing that I give is dropped without a word: no region that I name, no part of its name, and no
   point that I list outside a comment.
10. Shapes that make no sense are refused, and never given a count, whichever regions I chose.
11. My file gives the same answers and line numbers, whichever line endings it has.
12. I don't wait for the points to be visited one by one.

## Other rules
Shapes:
- A region's boundary is where it meets anything else. So the edge of a hole is boundary, and a seam
  between two of its own polygons is interior.
- A spike with no width holds no points, and nor does a stretch of outline that a hole runs along.
- A spike may pass through an edge only if it has a corner there.
- An outline or a hole that encloses no area is refused, and so is a file or region with no polygon.
- Holes of one polygon may touch each other and its outline, but may not overlap.
- Any area that a polygon's holes leave is enough, even with no grid point in it. Islands and the
  region's other polygons don't count. If none is left, the refusal gives the polygon's line, but any
  other mistake in the file, such as a misplaced hole, is reported first.
- A corner may be repeated, so a ring may end with its first corner or leave it out.
- `spacing` and `offset` may each be given once, anywhere in the file. Spacing is at least 1.
- Region names are case-sensitive and unique, and have no control characters.

Commands:
- A refusal speaks of "region 'east'" if just one is chosen, however often it's named. Otherwise it
  speaks of "the file" if all are chosen, and of "the chosen regions" if only some are.
- If any position or point in a command has no answer, nothing is printed.
- A seed is from 0 to 2^64 - 1.
- `stratify` reports a fresh seed only if it isn't refused.

Skip lists:
- Both files are read before either is checked, so a skip list that can't be read exits with 2 even
  if the shapes have a mistake. An unknown `--region` is reported before a wrong line of the list.
- A skip list is UTF-8, even in its comments and the fields that aren't read, and may start with a
  byte-order mark, like a shapes file.
