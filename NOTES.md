# Notes

## Open questions about the spec
- **Which region gets a point on a shared border?** The spec only says "exactly one". It goes to the
  region that's listed first. The usual half-open rule ("left and bottom edges count") wasn't used,
  since it gives the end of a shared border to neither region.
- **What's "in order"?** By x and then by y, starting at 1, so the thousandth point is position 1000.
- **Are boundary points numbered and sampled?** Yes, each with the region that it's assigned to.
- **May regions overlap, or edges cross?** No. Such a file is refused, since it's more likely a
  mistake than a wish to have the overlap counted in some particular way.

## Rules that must always hold
1. My counts are exact, however large the coordinates are.
2. A point on a border that regions share is assigned to exactly one of them: never two, never none.
3. If I turn a position into a point and back, I get the same position.
4. Every point of my region has a position, no other point has one, and they go by x and then by y.
5. A sample never repeats a point, and every point is as likely as any other.
6. Shapes that make no sense are refused, and never given a count.
7. I don't wait for the points to be visited one by one.
