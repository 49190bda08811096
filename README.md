# gridpoints

Counts, numbers and samples the grid points in polygons with holes. It cuts the polygons into
vertical strips and counts under each edge with sums of rounded-down quotients, so it never visits
the points one by one. Coordinates are whole numbers of any size.

Build it with `stet release -o out/gridpoints`, and put out/ on your PATH.

## The shapes file
Save this as farm.txt:

```
spacing 10,10     # the distance between grid points along x and y (default 1,1)
offset 0,0        # any one point of the grid (default 0,0)

region west
polygon 0,0 40000000,0 40000000,40000000 0,40000000
hole 5,5 25,5 25,25 5,25

region east
polygon 40000000,0 80000000,0
  40000000,40000000
```

A region has a one-word name and one or more polygons, and each polygon may be followed by holes.
Corners go either way around, and may run on over several lines. Shapes may touch and share borders,
and a hole may hold an island. A file is refused if edges cross, polygons overlap, or a hole is
outside its polygon.

## Commands
```
$ gridpoints count farm.txt
region	interior	boundary	assigned
west	15999991999997	16000000	16000007999997
east	7999994000001	12000000	8000002000000
all regions	-	-	24000009999997

$ gridpoints point farm.txt 1000 20000000000000
1000	0,9990	west
20000000000000	51715700,23750980	east

$ gridpoints position farm.txt 40000000,50
16000004000002	40000000,50	west

$ gridpoints sample farm.txt 3 --region east --seed 7
3261205149275	49214310,13110090	east
6143133363411	60728950,10945810	east
3614570215831	50384370,3596600	east
```

- A point on a shared border is in the `boundary` count of each region that it touches, and is
  `assigned` only to the one that's listed first.
- Positions number the assigned points from 1, by x and then by y. They cover the whole file, or with
  `--region NAME` just that region. Each line has a position, its point and its region, between tabs.
- A sample without `--seed` reports its seed on standard error.
- A file name of `-` reads standard input.
- It exits with 1 if the shapes are refused or a question has no answer, and with 2 for a wrong
  command line or a file that can't be read.

The time depends on the number of corners and digits. Counting takes about 10 s for a million
corners, and 0.1 s for a triangle with 1,000-digit corners. Finding a point takes longer the more
edges its column crosses: about 15 µs in a triangle, 2 ms among 40,000 holes, and 2 s in a comb of
100,000 teeth.

## How sure it is
**Proved,** for numbers of any size:
- The fast sum of rounded-down quotients equals the sum taken one term at a time. So the count of
  the points between two lines, or on one, is exact.
- Turning a position into a point and back gives the same position. Exactly the positions from 1 to
  the total have points, and they go by x and then by y. This relies on one check at run time: that
  no point in the column has been counted twice. If one had, the program would stop.
- A sample's draws are all different positions, from 1 to the total.
- Given the areas around a point, it's assigned to the first-listed region among them, and is left
  out only if there's none.

**Only tested:**
- Cutting the shapes into strips, finding the areas around each point, and adding up and grouping the
  pieces. So the final counts, which points get positions, and that a border point has exactly one
  region are tested, against a model that visits every point. Huge shapes are tested against Pick's
  theorem and other formulas.
- Which files are refused, against the same model.
- That every point is equally likely in a sample. The generator isn't meant for secrets.
- Reading the file and the command line, printing, and speed.
