# gridpoints

gridpoints is a command for teams that choose places to sample on a map. You give it regions, drawn
as polygons with holes, and a grid. It draws grid points in those regions at random and without
repeats, and it can also count and number them. It never visits the points one by one, so a region
may hold trillions of them, and coordinates are whole numbers of any size.

It's proved that the counts are exact, that each point has one region and one position, and that a
sample has no repeats. Reading the files and the fairness of the draw are only tested. "What is
proved and what is tested" has the details.

## Drawing a sample
Build the command in this folder, and put it on your PATH. The first build takes several minutes,
since it checks the proofs.

```
stet release -o out/gridpoints
export PATH="$PWD/out:$PATH"
```

Then, in any folder, describe your map in a shapes file. This one has two regions, and a grid point
every 10 units:

```
cat > farm.txt <<'END'
spacing 10,10

region west
polygon 0,0 40000000,0 40000000,40000000 0,40000000
hole 5,5 25,5 25,25 5,25

region east
polygon 40000000,0 80000000,0
  40000000,40000000
END
```

Now draw three of its 24 trillion points:

```
$ gridpoints sample farm.txt 3 --seed 7
21206756260247	56364220,2866590	east
5413778227993	13534440,8745520	west
20626948249685	54026710,11128020	east
```

Each line has a position, its point and its region, between tabs. A position is the point's number,
counting from 1 by x and then by y. To draw from just one region, name it:

```
$ gridpoints sample farm.txt 3 --region east --seed 7
3261205149275	49214310,13110090	east
6143133363411	60728950,10945810	east
3614570215831	50384370,3596600	east
```

Keep the seed. The same file, options and seed will give the same lines in every later version, with
three exceptions (see "Redrawing an old sample"). If you leave `--seed` out, the command picks a
fresh one and reports it on standard error. If standard error can't be written, that seed is lost,
and the exit code is still 0.

## Counting and numbering points
`count` prints how many points each region has. `point` finds the point at each position that you
give, and `position` does the reverse.

```
$ gridpoints count farm.txt
region	interior	boundary	assigned
west	15999991999997	16000000	16000007999997
east	7999994000001	12000000	8000002000000
all regions	-	-	24000009999997

$ gridpoints point farm.txt 1000 20000000000000
1000	0,9990	west
20000000000000	51715700,23750980	east

$ gridpoints position farm.txt 40000000,50
16000004000002	40000000,50	west
```

A point on a shared border is in the `boundary` count of each region that it touches, and is
`assigned` only to the one that's listed first. The assigned points, boundary and all, are the ones
that are numbered and sampled. Positions cover the whole file, or with `--region` just the regions
that it names.

## Choosing several regions
For `point`, `position` and `sample`, `--region` (`-r`) takes one name, or several with commas between
them and no spaces. This example uses a smaller map:

```
cat > map.txt <<'END'
region west
polygon 0,0 2,0 2,2 0,2
region east
polygon 2,0 4,0 4,2 2,2
region north
polygon 0,2 4,2 4,3 0,3
END
```
```
$ gridpoints sample map.txt 4 --region east,north --seed 3
1	0,3	north
2	1,3	north
11	4,3	north
4	3,0	east
```

- The named regions' points are numbered together, and a sample is drawn from them all. Names may
  come in any order, and one that's given twice counts once.
- A border point that's assigned to a region you didn't name is left out, as west's 2,1 is here.
- Naming every region prints the same lines as leaving `--region` out.
- If the whole value is a region's name, commas and all, it means that region. A region named `a,b`
  can only be chosen alone, and if there are regions `a` and `b` too, `b,a` chooses those.
- A list is refused, with exit code 1, if two or more names in a row spell a region's name, as
  `a,b,c` would. The file's first such region is reported, or else the first unknown or empty name.

## Sampling every region, in waves
`allocate` shares a sample out among the regions by their sizes, and `stratify` draws those shares.
A later wave can skip the points of earlier ones.

```
$ gridpoints allocate farm.txt 3
region	available	share
west	16000007999997	2
east	8000002000000	1
all regions	24000009999997	3

$ gridpoints stratify farm.txt 3 --seed 7 | tee wave1.txt
14052437052218	35131080,15391130	west	16000007999997	2
9138675739636	22846680,14549710	west	16000007999997	2
1897149841498	45063350,6481080	east	8000002000000	1

$ gridpoints stratify farm.txt 2 --seed 8 --skip wave1.txt
13777074657405	34442670,32131410	west	16000007999995	1
2947541037916	48211770,16388150	east	8000001999999	1
```

`allocate FILE SIZE [--min K] [--skip LIST]` shares SIZE out. A region's available points are those
assigned to it, less any that are skipped. Its share starts at K (default 1), or at all that it has
available if that's fewer. The rest go out as if one at a time, to the region with the greatest
available / (2 × share so far + 1), and a tie goes to the first listed. A SIZE that's below the
starting shares' total, or above the available total, is refused.

`stratify FILE SIZE [--min K] [--skip LIST] [--seed N]` draws those shares, in file order. Each line
also has its region's available count and share, whose quotient is the point's weight. A region's
lines are those that `sample` prints for its share, with that `--region`, the same `--skip` and the
region's own seed. That's the first 16 hexadecimal digits, as a number, of the SHA-256 of N in plain
decimal, a space and the region's name (UTF-8, no line ending). `7 west` gives 14065367808479980173.

`--skip LIST` leaves out the points that a file lists, and works for `sample` too.
- Each line is `X,Y` alone, or three or five fields of which only the second, the point, is read.
  So earlier waves' output, joined together, is a list. Spaces or tabs separate fields. Blank lines,
  comments and line endings are as in a shapes file, and a list may be empty.
- No field but the point may have a comma, except a third that's exactly the name of one of the
  file's regions. So `0,0 1,1 2,2` is refused, and so are two lines that were run together.
- A region may be named like a point, and a third field that matches it is that name. With a region
  named `4,0`, the line `1 2,2 4,0` skips only 2,2.
- A point is skipped once, however often it's listed, and from the region that it's assigned to.
  With `--region`, other regions' points change nothing.
- Any other line, or a point that isn't assigned to any region, is refused. The first such line is
  reported, after any mistake in the shapes and before a wrong SIZE.
- Skipping changes no position. A sample draws in its usual order, and passes over skipped points.
- A list that's cut short or emptied may still be accepted. One that ends in a comment, with no line
  ending, hides the first line of a list that's joined to it, just as a shapes file does.

## The shapes file
`spacing X,Y` gives the distance between grid points along x and y, and is 1,1 if it's left out.
`offset X,Y` gives any one point of the grid, and is 0,0 if it's left out.

A region has a one-word name and one or more polygons, and each polygon may be followed by holes.
Corners go either way around, and may run on over several lines. Shapes may touch and share borders,
and a hole may hold an island. A file is refused if edges cross, polygons overlap, a hole is
outside its polygon, or a polygon's holes leave none of its area.

A `#` starts a comment, except straight after a region's name: `region plot#1` is refused. A line,
and any comment on it, ends at a line feed, a carriage return, or a carriage return and line feed
together. They may be mixed.

A ring is a polygon's outline or a hole. To comment one out, comment out all of its lines. A line of
corners is refused if a commented-out ring start stands between it and its own `polygon` or `hole`
line. That's a line with only a comment, whose first word after any `#` signs and blanks is
`polygon` or `hole`, alone or followed by a corner. A further `#` ends its words, so `#hole # pond`
and `# hole #2` both count. Only that form is noticed: `# hole in the fence` and `# old hole 1,1`
are plain comments.

Nothing marks the end of a file, so one that's cut short may still be accepted. Only a line feed or
a carriage return ends a comment. So a file that ends in a comment, with no line ending, hides the
first line of one that's joined to it.

## Options, errors and exit codes
- Each option may be given only once.
- A file name of `-` reads standard input, for the shapes or a skip list but not both.
- The command exits with 1 if the shapes or a skip list are refused or a question has no answer. It
  exits with 2 for a wrong command line, a file that can't be read or output that can't be written.
- A sample stops when it notices that its output can't be written, which may only be after a few
  hundred points. What was already written stays.
- `--help` exits with 101, and not 2, if its output can't be written.

## Redrawing an old sample
Earlier versions misread three kinds of input, which are now refused. Those are the only exceptions
to the rule that a seed keeps its sample. To draw such a sample again, as for an audit, use the same
seed, and write the input as it used to be read or reorder the names:
- **Corners after a commented-out ring start** were added to the ring before it. Delete the
  commented-out line, and keep the corners.
- **A skip list's line with a stray comma** skipped only its second field. Write just that point on
  the line, as `1,1` for `0,0 1,1 2,2`.
- **A list of regions that spells a name** was split at every comma. Give the same names in an order
  that spells none, as `b,a,c` for `a,b,a,b,c`. If every order spells one, rename the regions that
  are spelled, in a copy of the file. They weren't chosen, so no line changes.

## Speed
The time depends on the number of corners and digits. Counting takes 5 to 20 s for a million
corners, and 0.1 s for a triangle with 1,000-digit corners. Finding a point takes longer the more
edges its column crosses: about 15 µs in a triangle, 2 ms among 40,000 holes, 50 ms among 10,000
long strips, and up to 2 s in a comb of 100,000 teeth. A sample takes that long for each point.
Naming hundreds of regions takes about as long as leaving `--region` out. Two unlikely inputs may
take over 20 s to count: corners of 10,000 digits, and a ring that retraces one line 8,000 times.

With `--region` or `stratify`, a point only pays for the edges of the chosen regions or its own, and
not for their neighbors' corners. 20,000 points of a road between 40,000 lots take about 1 s. On 400
regions with 200,000 corners, stratifying 10,000 points takes 2 to 4 s. Sharing out adds little, even
for a SIZE of 10^30.

A skip list's points are looked up together, so 200,000 of them add about 1 s among 10,000 long strips.
A sample also pays for the listed points that its draw meets, as if it had drawn them. With a new
seed, that's at most about once for each column that they're in. A sample that reuses the seed of the
wave that it skips may pay for every listed point. In a square of 1,000 columns with 500,000 points
listed, ten points then take 2.6 s, against 0.2 s with another seed.

## What is proved and what is tested
The proofs start from a file's grid and its list of edges, and stop at the numbers that get printed.
They compare the program with a slow definition that visits every point (src/area.stet and
src/plan.stet).

**These are proved** for numbers of any size, whenever the shapes are accepted:
- Each region's interior, boundary and assigned counts are exact, and so is the total.
- A point that's in or on any region is assigned to exactly one: the first-listed that it touches.
- Each assigned point has exactly one position, and no other point has one. With `--region`, only
  the named regions' points count. Positions go by x and then by y, from 1, with no gaps.
- `--region` chooses exactly the regions that it names, and none whose name stands in a list is
  dropped. It's refused just when a list has an unknown name, or spells one that has a comma. Which
  name is reported is only tested.
- In a file with several regions, naming them all numbers the same points as leaving `--region` out.
  That the printed lines are then the same, in any file, is only tested.
- Turning a position into a point and back gives the same position.
- The region beside a point is the one that it's assigned to.
- A sample has exactly as many points as were asked for, all different, and all from the chosen
  regions or the whole file. It's refused, before any is drawn, just when that many aren't
  available. It only stops partway if its output can't be written.
- A point that was read from a skip list is never drawn. It's taken off its own region's available
  count once, however often it's listed, and no other point is skipped. Reading the list, and
  refusing its wrong lines, is only tested.
- Shares add up to exactly SIZE, and none is below its start or above what's available. They're what
  giving out one point at a time would reach, so raising SIZE never lowers one.
- `stratify` samples each region once, in file order, for exactly its share. That each line ends
  with its own region's available count and share, which give its weight, is only tested.
- No polygons overlap, and no hole is outside its polygon or overlaps another of its holes. This
  assumes that no outline or hole crosses itself or goes around twice. Refusing those is only tested.

**These are checked at run time.** If one of them were false, the program would stop with exit code 101, and
not give a wrong answer. The proofs rely on the first four.
- The edges that leave a corner were sorted by steepness.
- The area over a corner belongs to the same polygon after the corner as before it.
- An edge's region is one of the file's.
- No more than 2^48 edges lie one over another.
- A line of corners has a ring to continue, and dividing by a positive number gives a result.

It's proved that nothing else in this program's own code can crash it, short of a counter reaching
2^63. Stet's libraries are trusted to keep their own claims. It isn't proved that their big-number
arithmetic never crashes, and any command can run out of memory.

**The rest is only tested,** mostly against a separate model that visits every point. The tests cover:
- Reading the files and the command line, passing them to the proved code, and printing.
- Turning rings of corners into edges, which includes each edge's region and which side is inside.
- That valid shapes are always accepted, and that crossing edges, twisted rings, rings with no
  area and polygons whose holes leave no area are refused.
- That the slow definition means what this page says. Huge shapes are also tested against Pick's
  and Ehrhart's theorems.
- That every available point is equally likely in a sample, or within its region in a stratified
  one. The generator isn't meant for secrets.
- That a seed keeps its sample. Samples are compared with recorded ones, and with a separate copy of
  the generator and the draw (src/recipe.tests), for up to 2^255 points.
- Each region's own seed, that skipping keeps the order of the draw, and that a larger stratified
  sample has every point of a smaller one.
- That `allocate` and `stratify` accept every SIZE that's in range, and the total in a refusal.
- Speed and memory, and that a command always comes to an end.

## Finding your way in the code
A command reads its shapes into a `Territory`, which has the regions' edges and says which regions
are chosen. A survey cuts the polygons into vertical strips, called plots, and counts the points under
each edge with sums of rounded-down quotients. `ChosenPlots` collects the plots, and a `Numbering`
groups them into sections and gives their points positions. A `Catalog` turns those into lines, and
a `Pool` draws samples from a catalog. Each has a file of its name in src/.

The tests of whole commands are in src/commands/, and the scripts in test/ run and time the built
program. Check a change with `stet prove --thorough`, and then `stet test --thorough --scripts`.
After `stet build`, slow/growth.sh checks that the time keeps in step with the number of corners.
