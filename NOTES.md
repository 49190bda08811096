# Notes

## Open questions about the spec
- **Which region gets a point on a shared border?** The spec only says "exactly one". It goes to the
  region that's listed first. The usual half-open rule ("left and bottom edges count") wasn't used,
  since it gives the end of a shared border to neither region.
- **What's "in order"?** By x and then by y, starting at 1, so the thousandth point is position 1000.
- **Are boundary points numbered and sampled?** Yes, each with the region that it's assigned to.
- **May regions overlap, or edges cross?** No. Such a file is refused, since it's more likely a
  mistake than a wish to have the overlap counted in some particular way.
- **Should more likely mistakes be refused, and is the order worth its cost?** REVIEWS.md has the
  cases. Today a hole may fill its whole polygon, `#` starts a comment even inside a word, the last
  of two `--region` options wins, and samples among thousands of long strips are slow.

## Rules that must always hold
1. My counts are exact, however large the coordinates are.
2. A point on a border that regions share is assigned to exactly one of them: never two, never none.
3. If I turn a position into a point and back, I get the same position.
4. Every point of my region has a position, no other point has one, and they go by x and then by y.
5. A sample never repeats a point, and every point is as likely as any other.
6. Shapes that make no sense are refused, and never given a count.
7. I don't wait for the points to be visited one by one.
8. The same file, options and seed give the same sample, line for line, in every later version, so
   that I can draw it again for an audit.
9. My file gives the same answers and line numbers, whichever line endings it has.
10. No region that I name, and no part of its name, is dropped without a word.

## Other rules
- A region's boundary is where it meets anything else. So the edge of a hole is boundary, and a seam
  between two of its own polygons is interior.
- A spike with no width holds no points, and nor does a stretch of outline that a hole runs along.
- An outline or a hole that encloses no area is refused, and so is a file or region with no polygon.
- Holes of one polygon may touch each other and its outline, but may not overlap.
- A polygon's holes have to leave some of its area, even if islands fill them or its region has other
  polygons. Any area is enough, even with no grid point in it. The refusal gives the polygon's line.
  If the file has any other mistake, such as a misplaced hole, that one is reported first.
- A corner may be repeated, so a ring may end with its first corner or leave it out.
- `spacing` and `offset` may each be given once, anywhere in the file. Spacing is at least 1.
- Region names are case-sensitive and unique, and have no control characters.
- `--region` doesn't change who gets a border point, and the whole file still has to be valid.
- If any position or point in a command has no answer, nothing is printed.
- A sample that's larger than the number of points is refused.
- A seed is from 0 to 2^64 - 1. With the same seed, a smaller sample is the start of a larger one.
- A sample stops as soon as its output can't be written. What was already written stays.
