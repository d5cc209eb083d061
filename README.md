# rugged
A map made of plain polygons looks artificial. This package roughens its straight edges into coastlines and wandering frontiers. Neighbors stay sealed together, corners stay put, borders never cross, and the points that you mark as landmarks stay in their regions.

## Roughening and drawing a map
Add the package with `stet add PATH/TO/THIS/FOLDER local/rugged`. This program roughens the coast between a land and a sea, and prints them as an SVG picture.

```stet
import local/rugged { Point, Region }

type Terrain = land | sea

// The coast is rough, and the map's outer edges, which have no region across them, are straight.
fn roughness(_kind: Terrain, other: Terrain?) -> F64 {
  if other is none { 0.0 } else { 0.9 }
}

fn points(pairs: [(F64, F64)]) -> List<Point> { pairs.map(((x, y)) => Point { x, y }) }

fn main() {
  land = Region {
    kind: Terrain.land,
    outline: points([(0.0, 0.0), (10.0, 0.0), (10.0, 10.0), (0.0, 10.0)]),
    landmarks: points([(9.9, 5.0)]),  // This harbor stays on land.
  }

  sea = Region { kind: Terrain.sea, outline: points([(10.0, 0.0), (20.0, 5.0), (10.0, 10.0)]) }
  map = rugged.roughen([land, sea], roughness, seed: 7)

  Console.print("<svg xmlns='http://www.w3.org/2000/svg' viewBox='0 0 20 10'>")
  for region, polygon in map.polygons(depth: 6) {
    outline = polygon.outline.map(point => "{point.x},{point.y}").join(" ")
    color = ["tan", "skyblue"][region]
    Console.print("<polygon points='{outline}' fill='{color}'/>")
  }

  Console.print("</svg>")
}
```

A **region** has a kind, of any type that you like, and an outline. It may also have `holes`, and it needs one for each island that it surrounds. An outline or a hole is a **ring**, which is a list of corners that can run either way. A region's **landmarks** are points that must stay inside it. Regions are numbered from 0, in the order that you give them.

An **edge** is the straight line from one corner to the next, and each edge wanders by itself. Once it's roughened, it's called a **border**. Your function gives each edge its **roughness**, from 0 for straight to 1 for wild. It's passed the kinds on the edge's two sides, and the second is none where there's no region. The **seed** chooses the shapes, so the same map and seed always give the same picture.

You choose a **depth** when you draw. At depth 0, each edge is one straight **piece**. Each further depth breaks every piece in two at a new point, called a **bend**. So a rough edge has 2^depth pieces, and a depth of 4 to 8 suits most pictures. A finer outline passes through all the points of a coarser one, so you can zoom without the coast jumping.

A piece never wanders outside its **reach**, which is the upright rectangle around it, grown by half its length times its roughness. Its **room** is the part of its reach that it may use, which ends about halfway to another border or a landmark. A piece stays straight if it has no room, or if its roughness is 0. The map's outer edges wander like any others, so give them a roughness of 0 if they must stay in its frame.

| Call | What it does |
|-|-|
| `roughen(regions, roughness, seed, tolerance, places)` | It checks the map, and returns a `RoughMap`. The last three arguments are optional, and the last two are explained below. |
| `map.polygons(depth)` | It returns each region's outline and holes, in the order that you gave the regions. |
| `map.polygon(region, depth)` | It returns the same for one region, whose number must be less than `map.region_count()`. |
| `map.borders(depth)` | It returns each border once, as a line, with the regions on its sides. |

`roughen` fails with a `Problem` if a number is out of range, a ring has no area or crosses itself, two regions overlap, a landmark isn't inside its region, or the tolerance would distort a region too much. A `Problem` prints as a sentence, such as "regions 0 and 1 overlap near (10, 5)".

To see a whole island, build the demo with `stet build demo/main.stet -o tmp/demo`, and run `tmp/demo > island.svg`. `tmp/demo 0` draws the plain polygons, and `tmp/demo 6 42` draws another island in more detail.

## Neighbors that don't quite meet
Neighbors needn't list the same corners. A corner that's partway along a neighbor's edge is added to that edge, and corners that miss each other or an edge by a rounding error are taken to meet.

If your map comes from a rougher source, such as 32-bit floats, pass a **tolerance**. That's the widest gap to close, in your map's units, and no corner moves further than that. Make it about ten times the gaps that it has to close, and much shorter than most of your edges.

## Zooming and clicking
A viewer can draw at a **detail** instead of a depth. That's a length in your map's units, such as the width of a pixel. Each piece that's longer is bent in two, just where depth would bend it, so long and short edges look equally fine.

A **window** is an upright rectangle, including its sides, that says which part of the map you're looking at. A piece whose reach misses the window is left straight, which saves time. Inside the window, the picture is exactly the one that you'd get with no window, so tiles join and panning moves nothing. You get every region and border that shows there, in order, and perhaps some others whose edges only reach it. Nothing is clipped, so rings are whole and borders run from corner to corner.

A **click** asks which region holds a point, and it's judged exactly. On a border or a corner, it goes to the lowest-numbered region that touches the point. These lines zoom in on the harbor, if you add them to the `main` above:

```stet fragment
window = rugged.Window { low: Point { x: 9.5, y: 3.5 }, high: Point { x: 12.5, y: 6.5 } }
pixel = (window.high.x - window.low.x) / 800.0
for shown in map.polygons_at_detail(pixel, window) {
  Console.print("region {shown.region} has {shown.polygon.outline.size} points")
}

// Ask at the same detail, so that a click names the region that's on the screen.
if map.region_at_detail(Point { x: 9.9, y: 5.0 }, pixel) is some(region) {
  Console.print("that's region {region}")  // This is region 0.
}
```

| Call | What it does |
|-|-|
| `map.polygons_at_detail(detail, window)` | It returns each region's number and polygon, in order. The window is optional. |
| `map.borders_at_detail(detail, window)` | It returns the borders of those polygons. The window is optional. |
| `map.region_at_depth(point, depth)`, `map.region_at_detail(point, detail)` | They return the number of the region whose polygon, drawn that way, holds the point. That's none outside the map, or in a hole that no region fills. |

These calls fail with a `ViewProblem` if a detail isn't a finite number above 0, a window or a point has a number that isn't finite, or a window has a low side above its high side.

## Shorter numbers for a saved map
Pass **places**, from 0 for whole numbers to 9, to round each bend to that many decimal places. A tie goes away from zero, and a bend prints as 4.87, never as 4.870000000000001 or -0. Borders don't cross or touch in the decimals that they print as, any more than in the floats.

```stet fragment
short = rugged.roughen([land, sea], roughness, seed: 7, places: 2)
bend = short.polygon(0, depth: 1).outline[2]
Console.print("{bend.x},{bend.y}")  // This prints 11.99,5.1.
```

Later bends start from the rounded point, so they may differ from those with no places. But every depth, detail, window and click of one map uses the same points.

If rounding would take a bend out of its piece's room, another is tried, and if none fits, the piece stays straight. A **last place** is the step from one rounded number to the next, such as 0.01 with 2 places. Whatever the seed, a piece bends if it's at least 4 last places long, and has 2 last places of room beside its middle on either side.

## Limits
**What you can give it**
- Coordinates may be up to ±1e300.
- Roughness goes by kinds, so you can only single out one border by giving its regions kinds of their own.
- A roughness must be the same to the last bit whichever kind is first, or the map is refused. `0.2 + a + b` may not be, since floats round after each sum. `0.2 + (a + b)` always is.
- A landmark that's typed on a slanting coast may be refused, or leave all of that coast straight, since as floats it's on the coast or a hair to one side. Put it a little way inland.

**What a tolerance can't mend**
- A gap that the tolerance doesn't close is treated as outside the map, with no error. Its two sides wander separately, so a hairline gap can become a wide one.
- A tolerance that's barely wider than the gaps can leave a sliver open, or have a good map refused.
- A tolerance joins corners even where neighbors already agree. So a good map can be refused where several different corners are about a tolerance apart, as they are on a border whose edges are that short, or where a tip is narrower than a third of the tolerance.

**Where a border wanders less than you'd expect**
- A long, rough edge that comes close to another at one spot can hold it back all the way along. Between the tips of two long, rough capes, a border is nearly straight for its whole length.
- A piece may stay straight if it's within a few bits of a landmark or another border, or too short for floats to bend.
- With places, bending stops once pieces are a few last places long. A long edge that's squeezed on both sides may not bend at all, even if that's only at one spot on each.
- Places don't round your corners. If you round those afterward, borders may cross.

**Time and memory**
- A great depth fills memory. So does a tiny detail with no window, or one that's tiny beside its window.
- A map of 100,000 regions takes under 2 seconds to check, and 4 more to draw at depth 4, which is 10 million points. A tolerance that's far too wide is refused about as quickly.
- Edges that are all within reach of each other cost the square of their number, so 2,000 long, thin stripes take 10 seconds.
- On a grid of 90,000 squares, a window with 25,000 points takes 25 ms and a click about 0.01 ms, much as on a grid of 100. But both are slower near a long, rough edge that has many others within its reach. If that grid is an island in a sea with four long, rough sides, each click or window in the sea, or at its shore, takes 30 to 90 ms. Giving such sides more corners, or a roughness of 0, avoids that.
- Many landmarks within a coast's reach slow a click near it. It takes about 25 ms with 100,000 of them, against 0.01 ms with none.

## How it works
Each edge gets a **corridor**, which is its reach, less what's beyond a straight **fence** between it and each nearby edge or landmark. The edge bends at a point in its corridor, and each half gets a smaller corridor, fenced off from the other half. A piece drops a fence once it's out of reach of what's beyond it, so an edge only narrows beside a landmark or a short edge. Which side of a line a point is on is decided exactly, so rounding can't make borders cross.

## What's proved
These promises hold at every depth, at every detail and in every window, for every call that returns. promises.stet lists the claims behind each one. They're about the whole of each line, in exact arithmetic, and not only its points. They take each coordinate to be the float that it is, and not the decimal that it prints as.

**The first four assume one thing, which is only tested.** A point's side of a line is first estimated in floats, with a known bound on the error. The proofs assume that an estimate is right when it's clear of that bound. The exact arithmetic for the other cases is proved.

- **Borders never cross.** Two borders only meet at an end of both, and no border crosses or touches itself. Every piece of a polygon's outline or holes lies along a border, though a window may leave that border out if it doesn't show.
- **Landmarks stay in their regions.** A landmark is never on a border, and it's inside just the regions that it's inside at depth 0. That it starts inside its own region is checked by each call of `roughen`, and that check is only tested.
- **Neighbors stay sealed.** If two sides of the polygons at depth 0 have more than an end in common, they get exactly the same points, and so does their line in `borders`. That your neighbors' sides still come together once nearby corners have been joined is only tested.
- **A window doesn't change the picture inside it.** There, each polygon that it gives covers the same ground and has the same rim as with no window, and each border that it gives takes the same course. That it gives all those that show is only tested.
- **Your corners are kept.** Each ring passes in order through the corners that you gave it, leaving out repeats in a row. A corner either stays put or becomes another of your corners that's within the tolerance. At depth 0, a ring has no point that isn't one of the map's corners. Measuring that distance, working out the default tolerance and choosing which corners an edge gains from its neighbors are only tested.
- **A finer polygon passes through all the points of a coarser one,** in the same order. That goes for a greater depth, and for a smaller detail in the same window or one that contains it. That the finer drawing still includes the region is only tested.
- **If you give a number of decimal places, no bend has more.** Each of a bend's coordinates is such a decimal, as closely as a float can hold it, and is never -0. Your corners aren't rounded. That a bend is rounded the right way, up or down, and prints with no extra digits is only tested.

Bends and fences are proposed in rounded arithmetic, and each is checked as it's made. A piece stays straight if none of the bends that are tried passes, even if another would have fitted. The proofs show that those checks are enough: an edge has a fence for every edge and landmark within its reach, all of it stays in its corridor, and two corridors only meet at a shared corner.

## What's only tested
- Good maps are accepted, and their borders do wander. The proofs would also hold of a package that refused every map, or left it straight.
- Overlapping regions and twisted rings are refused, and each refusal's reason is true of the map. tests/refusals.tests judges that on thousands of careless maps. It's proved that no map with crossing edges is accepted, but not that none has one region lying inside another.
- Regions never come to overlap in that way either, as they would if a coast swallowed an islet whole.
- Each edge gets the roughness for its two kinds, and `borders` names the right regions for it.
- A detail bends just the pieces that it should, and a window gives the right regions and borders, once each and in order. They're compared with a plain model, and with the whole map.
- A click names the right region. It's compared with an exact search of the polygons, on and beside corners, bends and pieces.
- A bend is rounded to the nearest decimal, with ties going away from zero. It's compared with exact rounding as text, for numbers of every size, on and beside ties.
- With places, borders don't cross or touch in the decimals that they print as. Each bend, and each fence between borders, is checked in those as it's made, and tests/saved.tests judges whole maps that way.
- With places, a piece that has room bends, whatever the seed.
- Bad places, details, windows and points are refused, and good ones are accepted.
- A window or a click takes about as long on a large map as on a small one. test/viewer.stet times that.
- A stray landmark, or a tolerance of any size, doesn't take much longer to check than a good map. test/mistakes.stet times that.
- A tolerance closes the gaps between neighbors, and opens none, within the limits above. It's tried on maps of shaken cells and sharp-tipped fields, on borders whose corners are pulled in every direction, on a wall of bricks in 32-bit floats, and on sharp tips where rings touch.
- A seed draws the same outlines from one version to the next. tests/pinned.tests has some, to the last bit.

The tests also try the proved rules with separate, exact geometry, on maps with slivers, thin wedges, islands, landmarks a billionth of an edge from a border, and floats down to their last bit.

## Finding your way around the code
- rugged.stet has the calls. promises.stet lists what's proved of them, and proofs/ and src/proofs/ have the steps.
- src/checks.stet has the checks that `roughen` makes, in order, and src/blame.stet works out the reason for a refusal.
- src/welding.stet makes neighbors' rings agree, and src/network.stet turns them into one list of edges.
- src/survey.stet gives each edge its corridor, src/corridor.stet splits it, and src/bending.stet chooses each bend.
- tests/ tries whole maps. Its shared maps are in maps.stet and awkward.tests. judge.tests and model.tests say what's right, so they mustn't use the package's own geometry.
- test/ has the scripts that time large maps. `stet test --scripts` runs them with the tests.
