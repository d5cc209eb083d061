# rugged
Roughens the straight edges of a polygon map into coastlines and wandering frontiers. Neighbors stay sealed together, corners never move, borders never cross, and every landmark stays in its region.

Add it with `stet add PATH/TO/THIS/FOLDER local/rugged`, and then:

```stet
import local/rugged { Point, Region, Window }

type Terrain = land | sea

// From 0 for straight to 1 for wild. `other` is none where there's no region across the border.
fn roughness(kind: Terrain, other: Terrain?) -> F64 {
  if other is none { 0.0 } else if other == kind { 0.3 } else { 0.9 }
}

fn points(pairs: [(F64, F64)]) -> List<Point> { pairs.map(((x, y)) => Point { x, y }) }

fn main() {
  land = Region {
    kind: Terrain.land,
    outline: points([(0.0, 0.0), (10.0, 0.0), (10.0, 10.0), (0.0, 10.0)]),
    landmarks: points([(9.9, 5.0)]),  // This harbor stays on land.
  }

  sea = Region { kind: Terrain.sea, outline: points([(10.0, 0.0), (20.0, 5.0), (10.0, 10.0)]) }
  map = rugged.roughen([land, sea], roughness, seed: 7)
  for polygon in map.polygons(depth: 4) {
    Console.print("{polygon.outline.size} points")  // This prints 19, and then 18.
  }

  // Zoom in on the harbor, and draw it with no piece longer than a pixel.
  window = Window { low: Point { x: 9.5, y: 3.5 }, high: Point { x: 12.5, y: 6.5 } }
  pixel = (window.high.x - window.low.x) / 800.0
  for shown in map.polygons_at_detail(pixel, window) {
    Console.print("region {shown.region} has {shown.polygon.outline.size} points")
  }

  // Ask at the same detail, so that a click names the region that's on the screen.
  if map.region_at_detail(Point { x: 9.9, y: 5.0 }, pixel) is some(region) {
    Console.print("that's region {region}")  // This is region 0.
  }

  // For shorter numbers in a saved map, round each bend to 2 decimal places.
  short = rugged.roughen([land, sea], roughness, seed: 7, places: 2)
  bend = short.polygon(0, depth: 1).outline[2]
  Console.print("{bend.x},{bend.y}")  // This prints 11.99,5.1.
}
```

| Call | What it returns |
|-|-|
| `roughen(regions, roughness, seed, tolerance, places)` | A `RoughMap`. The last three are optional. It fails with a `Problem` if regions overlap, a landmark is outside its region, a number is out of range or the tolerance would distort a region too much. |
| `map.polygons(depth)` | Each region's outline and holes, in the order that you gave the regions. |
| `map.polygon(region, depth)` | The same for one region, whose number is less than `map.region_count()`. |
| `map.borders(depth)` | Each edge once, as a line, with the regions on its sides. |
| `map.polygons_at_detail(detail, window)` | Each region's number and polygon, in order. The window is optional. |
| `map.borders_at_detail(detail, window)` | The borders of those polygons. The window is optional. |
| `map.region_at_depth(point, depth)`, `map.region_at_detail(point, detail)` | The number of the region whose polygon, drawn that way, holds the point. It's none outside the map, or in a hole that no region fills. |

The last four calls fail with a `ViewProblem` if a detail isn't a finite number above 0, a window or a point has a number that isn't finite, or a window has a low side above its high side.

- **Regions** can be any shape, and their rings can run either way. A region around an island needs a ring in `holes` for it.
- **Neighbors needn't list the same corners.** A corner partway along a neighbor's edge is added to that edge. Corners that miss each other or an edge by a rounding error are taken to meet. For a rougher source, such as 32-bit floats, pass a `tolerance` in your map's units. Make it about ten times the gaps that it has to close, and much shorter than most of your edges. No corner moves further than the tolerance. Any gap that's left is treated as outside the map.
- **Depth** 0 is straight, and each further depth bends every piece in two. So a rough edge has 2^depth pieces, and 4 to 8 suits most pictures. Finer outlines pass through all the points of coarser ones, so you can zoom without the coast jumping.
- **Detail** is a length in your map's units. Each piece that's longer is bent in two, just where depth bends it, so long and short edges look equally fine. A piece with a roughness of 0, or with no room, stays straight. **A tiny detail with no window fills memory, as a great depth does.** So does one that's tiny beside its window.
- **A window** is an upright rectangle that includes its sides. Inside it, the picture is exactly the one that you'd get with no window, so tiles join and panning moves nothing. A piece is left straight if its reach misses the window. That's the rectangle around it, grown by half its length times its roughness. You get every region and border that shows, and perhaps some whose edges' reaches only meet the window. Nothing is clipped, so rings are whole and borders run from corner to corner.
- **A click** is judged exactly. On a border or a corner, it goes to the lowest-numbered region that touches it.
- **Places** are from 0, for whole numbers, to 9. Each bend is rounded to that many decimal places, with a tie going away from zero, so it prints as 4.87 and never as 4.870000000000001 or -0. Your corners aren't rounded. Later bends start from the rounded point, so they may differ from those with no places, but every depth, detail, window and click of one map uses the same points. Borders don't cross or touch in the decimals that they print as, any more than in the floats. If rounding would take a bend out of its corridor, another is tried, and if none fits, the piece stays straight.
- **Room for a rounded bend.** Whatever the seed, a piece bends if it's at least 4 last places long, and has 2 of room beside its middle on either side. Its room is within its reach, and ends about halfway to another border or a landmark. So bending stops once pieces are a few last places long, and a long edge that's squeezed on both sides may not bend at all, even if that's only at one spot on each. With or without places, so may one that's within a few bits of a landmark or another border, or too short for floats to bend.

To see it draw an island, build the demo with `stet build demo/main.stet -o tmp/demo`, and run `tmp/demo > island.svg`. `tmp/demo 0` draws the plain polygons, and `tmp/demo 6 42` another island in more detail.

## How it works
Each edge gets a corridor: a rectangle around it, less what's beyond a fence between it and each nearby edge or landmark. The edge bends at a point in its corridor, and each half gets a smaller corridor, fenced off from the other half. A piece drops a fence once it's out of reach of what's beyond it. So an edge only narrows beside a landmark or a short edge, but a long, rough edge that comes close at one spot can hold it back all the way along. Which side of a line a point is on is decided exactly, so rounding can't make borders cross.

A map of 100,000 regions takes under 2 seconds to check, and 4 more to draw at depth 4, which is 10 million points. A tolerance that's far too wide is refused about as quickly. Edges that are all within reach of each other cost the square of their number: 2,000 long, thin stripes take 10 seconds.

A window or a click only bends the pieces that reach it. On a grid of 90,000 squares, a window with 25,000 points takes 25 ms and a click about 0.01 ms, much as on a grid of 100. But bending an edge at all takes a fence for each edge within its reach. If that grid is an island in a sea with four long, rough sides, each click or window that's in the sea, or at its shore, takes 30 to 90 ms. Giving such sides more corners, or a roughness of 0, avoids that.

## What's proved
These hold at every depth, at every detail and in every window, for every call that returns. The claims are in promises.stet and rugged.stet. They're about the whole of each line, in exact arithmetic, and not only its points. They take each coordinate to be the float that it is, and not the decimal that it prints as.

**The first four assume one thing, which is only tested.** A point's side of a line is first estimated in floats, with a known bound on the error. The proofs assume that an estimate is right when it's clear of that bound. The exact arithmetic for the other cases is proved.

- **Borders never cross.** Two borders only meet at an end of both, and no border crosses or touches itself. Every piece of a polygon's outline or holes lies along a border, though a window may leave that border out if it doesn't show.
- **Landmarks stay in their regions.** A landmark is never on a border, and it's inside just the regions that it's inside at depth 0. That it starts inside its own region is checked by each call of `roughen`, and that check is only tested.
- **Neighbors stay sealed.** If two sides of the polygons at depth 0 have more than an end in common, they get exactly the same points, and so does their line in `borders`. That your neighbors' sides still come together once nearby corners have been joined is only tested.
- **A window doesn't change the picture inside it.** There, each polygon that it gives covers the same ground and has the same rim as with no window, and each border that it gives takes the same course. That it gives all those that show is only tested.
- **Your corners are kept.** Each ring passes in order through the corners that you gave it, leaving out repeats in a row. A corner either stays put or becomes another of your corners that's within the tolerance. At depth 0, a ring has no point that isn't one of the map's corners. Measuring that distance, working out the default tolerance and choosing which corners an edge gains from its neighbors are only tested.
- **A finer polygon passes through all the points of a coarser one,** in the same order. That goes for a greater depth, and for a smaller detail in the same window or one that contains it. That the finer drawing still includes the region is only tested.
- **If you give a number of decimal places, no bend has more.** Each of a bend's coordinates is such a decimal, as closely as a float can hold it, and is never -0. Your corners aren't rounded. That a bend is rounded the right way, up or down, and prints with no extra digits is only tested.

Bends and fences are proposed in rounded arithmetic, and each is checked as it's made. A piece stays straight if none of the bends that are tried passes, even if another would have fitted. The proofs show that those checks are enough: an edge has a fence for every edge and landmark within its reach, all of it stays in its corridor, and two corridors only meet at a shared corner.

## What's only tested
- That good maps are accepted, and that their borders do wander. The proofs would also hold of a package that refused every map, or left it straight.
- That overlapping regions and twisted rings are refused, and that each refusal's reason is true of the map, which tests/refusals.tests judges on thousands of careless ones. It's proved that no map with crossing edges is accepted, but not that none has one region lying inside another.
- That regions never come to overlap in that way either, as they would if a coast swallowed an islet whole.
- That each edge gets the roughness for its two kinds, and that `borders` names the right regions for it.
- That a detail bends just the pieces that it should, and that a window gives the right regions and borders, once each and in order. They're compared with a plain model, and with the whole map.
- That a click names the right region. It's compared with an exact search of the polygons, on and beside corners, bends and pieces.
- That a bend is rounded to the nearest decimal, with ties going away from zero. It's compared with exact rounding as text, for numbers of every size, on and beside ties.
- That with places, borders don't cross or touch in the decimals that they print as. Each bend, and each fence between borders, is checked in those as it's made, and tests/saved.tests judges whole maps that way.
- That with places, a piece that has room bends, whatever the seed.
- That bad places, details, windows and points are refused, and good ones accepted.
- That a window or a click takes about as long on a large map as on a small one, which test/viewer.stet times.
- That a stray landmark, or a tolerance of any size, doesn't take much longer to check than a good map, which test/mistakes.stet times.
- That a tolerance closes the gaps between neighbors, and opens none. It's tried on maps of shaken cells and sharp-tipped fields, on borders whose corners are pulled in every direction, on a wall of bricks in 32-bit floats, and on sharp tips where rings touch. One that's barely wider than the gaps can leave a sliver open, or have a good map refused. A good map can also be refused where several different corners are about a tolerance apart, or a tip is narrower than a third of the tolerance.
- That a seed draws the same outlines from one version to the next. tests/pinned.tests has some, to the last bit.

The tests also try the proved rules with separate, exact geometry, on maps with slivers, thin wedges, islands, landmarks a billionth of an edge from a border, and floats down to their last bit.
