# Notes

## Rules that must always hold
The first four hold at every depth, at every detail and in every window, with or without places.

1. Two neighbors get exactly the same points along their common border, so there's never a gap or an overlap between them.
2. Corners and junctions never move, except where the tolerance joins two corners.
3. No border crosses or touches another, or itself, except at the corners where they already met. With places, that also goes for the decimals that the points print as.
4. Every landmark stays inside its region.
5. A finer outline passes through all the points of a coarser one, in the same order. That goes for a greater depth, and for a smaller detail in the same window or one that contains it.
6. The same map and seed always give the same outlines. Without places, every version of the package draws those same outlines, and as fast.
7. A map that can't keep these rules, such as one whose regions overlap, is refused with a reason that's true of it.
8. Inside a window, the picture is exactly the one that's drawn at that detail with no window.
9. A click names the region whose polygon, drawn at that depth or detail, holds the point, judged exactly. On a border or a corner, it names the lowest-numbered region that touches the point.
10. With places given, every bend has at most that many decimal places.

## Other rules
These are the ones that neither SPEC.md nor README.md gives.

### Rings and borders
- A ring may touch itself at a corner, but not cross itself there. An outline or a hole may have a slit, which is a border with the same region on both sides.
- An edge's bends depend only on the seed, its roughness, and what's within reach of it. Reordering regions or editing a distant part of the map doesn't change them, unless that changes which corners are joined.

### Tolerance
- The default tolerance is 1e-12 of the largest coordinate of any corner, so a map that's tiny beside its distance from the origin needs a smaller one.
- Corners that are within the tolerance of each other, or exactly that far apart, are joined at the one that was given first. One that's in range of two that stay put goes with whichever corner is nearest to it. A chain of corners, each in range of the next, isn't all joined, since none may move further than the tolerance.
- An edge gains each corner that's within the tolerance of it, or exactly that far off, unless that would fold a sharp tip or notch flat, or close a narrow neck of a region's ground. That includes a tip where a region's rings touch. But a corner that's given within 0.15 of the tolerance of an edge stays on it, however joining moves the two, unless it's moved past the edge's end. A tip is therefore only folded where a corner of one side is within 0.3 of the tolerance of the other. A folded notch becomes a slit, and a folded tip is refused.

### Refusals
- A map is judged once its corners have been joined, and a landmark that's then exactly on a border is refused, since it's in neither region. If joining flattens a ring, or gives regions a fault that they didn't have as given, the refusal blames the tolerance and names one of them. A region whose own rings are only right once they're joined is judged as it is then.
- Two regions are only said to overlap if neither is at fault by itself. A region is at fault if its holes share a side with each other or with its outline, even if other regions fill them.
- The place that's named for an overlap is in it or on its rim, once corners have been joined. If the overlap is too thin to hold a float there, it's the nearest one.

### Details and windows
- A piece's length and its reach are measured in floats.
- A window may have no width or height. It gives no border whose reach misses it, and no region that neither shows nor has an edge whose reach meets it. Which ones it gives doesn't depend on the detail, and a window that contains it gives them all too.

### Rounding
- Each coordinate of a bend becomes the float nearest to the nearest decimal with that many places. A tie is judged by the float's exact value, so 0.125 becomes 0.13, but the float that prints as 2.675 is a little less, and becomes 2.67. Landmarks, windows and clicks aren't rounded.
- A rounded bend has to be within its piece's reach, and strictly in its own share of the space beside each border and landmark, both as floats and as printed. An edge's first bend may be rounded onto its straight line, but its halves are then bent off the line if they have room. So an edge that's at least 9 last places long, with 4 of room beside its middle, is never dead straight from depth 2 on.
