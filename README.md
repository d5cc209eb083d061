# rugged
Roughens the straight edges of a polygon map into coastlines and wandering frontiers. Neighbors stay sealed together, corners never move, borders never cross, and every landmark stays in its region.

Add it with `stet add PATH/TO/THIS/FOLDER local/rugged`, and then:

```stet
import local/rugged { Point, Region }

type Terrain = land | sea

// From 0 for straight to 1 for wild. `other` is none where there's no region across the border.
fn roughness(kind: Terrain, other: Terrain?) -> F64 {
  if other is none { 0.0 } else if other == kind { 0.3 } else { 0.9 }
}

fn points(pairs: [(F64, F64)]) -> List<Point> { pairs.map(((x, y)) => Point { x, y }) }

fn main() {
  land = Region {
    kind: Terrain.land,
    outline: points([(0.0, 0.0), (10.0, 0.0), (10.0, 10.0), (0.0, 10.0)]),
    landmarks: points([(9.9, 5.0)]),  // This harbor stays on land.
  }

  sea = Region { kind: Terrain.sea, outline: points([(10.0, 0.0), (20.0, 5.0), (10.0, 10.0)]) }
  map = rugged.roughen([land, sea], roughness, seed: 7)
  for polygon in map.polygons(depth: 4) {
    Console.print("{polygon.outline.size} points")  // This prints 19, and then 18.
  }
}
```

| Call | What it returns |
|-|-|
| `roughen(regions, roughness, seed, tolerance)` | A `RoughMap`. The last two are optional. It fails with a `Problem` if regions overlap, a landmark is outside its region or a number is out of range. |
| `map.polygons(depth)` | Each region's outline and holes, in the order that you gave the regions. |
| `map.polygon(region, depth)` | The same for one region, whose number is less than `map.region_count()`. |
| `map.borders(depth)` | Each edge once, as a line, with the regions on its sides. |

- **Regions** can be any shape, and their rings can run either way. A region around an island needs a ring in `holes` for it.
- **Neighbors needn't list the same corners.** A corner partway along a neighbor's edge is added to that edge. Corners that miss each other or an edge by a rounding error are taken to meet. For a rougher source, such as 32-bit floats, pass a `tolerance` in your map's units. Any wider gap is treated as outside the map.
- **Depth** 0 is straight, and each further depth bends every piece in two. So a rough edge has 2^depth pieces, and 4 to 8 suits most pictures. Finer outlines pass through all the points of coarser ones, so you can zoom without the coast jumping.

To see it draw an island, build the demo with `stet build demo/main.stet -o tmp/demo`, and run `tmp/demo > island.svg`. `tmp/demo 0` draws the plain polygons, and `tmp/demo 6 42` another island in more detail.

## How it works
Each edge gets a corridor: a rectangle around it, less what's beyond a fence between it and each nearby edge or landmark. The edge bends at a point in its corridor, and each half gets a smaller corridor, fenced off from the other half. A piece drops the fences that it can no longer need, so the wandering only narrows where something is close. Which side of a line a point is on is decided exactly, so rounding can't make borders cross.

A map of 100,000 regions takes about a second to check, and 4 more to draw at depth 4, which is 10 million points. Edges that are all within reach of each other cost the square of their number: 2,000 long, thin stripes take 10 seconds.

## What's proved
These hold for every call that returns.
- Each ring is made of its edges' corners, unmoved, with each edge's bends between them. Rings that share an edge get exactly the same bends, and so does that edge's line in `borders`. Finding the edges and corners in your regions is only tested.
- A finer polygon passes through all the points of a coarser one, in the same order.
- Every bend, at any depth, is in its edge's corridor. That rests on a check of each new point as it's made, and on a proof that each half's corridor is inside its parent's.

## What's only tested
- That borders never cross, that landmarks stay in their regions, and that no two corridors overlap. Each fence is checked as it's made, to have its two sides apart, and an edge stays straight if that fails. The tests use separate, exact geometry on maps with slivers, thin wedges, islands, landmarks a billionth of an edge from a border, and floats down to their last bit.
- The exact arithmetic, matching up neighbors' edges, refusing bad maps, and getting the same outlines from the same seed.
