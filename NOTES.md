# Notes

## Open questions
There are none.

## Rules that must always hold
The first four hold at every depth, at every detail and in every window, with or without places.

1. Two neighbors get exactly the same points along their common border, so there's never a gap or an overlap between them.
2. My corners and junctions never move.
3. No border crosses or touches another, or itself, except at the corners where they already met. With places, that also goes for the decimals that the points print as.
4. Every landmark stays inside its region.
5. A finer outline passes through all the points of a coarser one, in the same order. That goes for a greater depth, and for a smaller detail in the same window or one that contains it.
6. The same map and seed always give the same outlines.
7. A map that can't keep these rules, such as one whose regions overlap, is refused with a reason that's true of it.
8. Inside a window, the picture is exactly the one that I'd get at that detail with no window.
9. A click names the region whose polygon, drawn at that depth or detail, holds the point, judged exactly. On a border or a corner, it names the lowest-numbered region that touches the point.
10. With places given, every bend has at most that many decimal places.
11. Without places, each seed draws just what it always has, and as fast.

## Other rules
- Each region has a kind, of the caller's own type, and a border's kind is the pair of kinds on its two sides. The outside of the map counts as a side. One border can't be singled out, except by giving its regions kinds of their own.
- Every corner that the caller gives stays put, even one that isn't a junction, and each straight edge wanders by itself.
- The exception is corners within the tolerance of each other, which are joined at the one that was given first. A corner that's within the tolerance of two that stay put goes with whichever corner is nearest to it.
- No corner moves further than the tolerance, so a chain of corners, each within the tolerance of the next, isn't all joined. A tolerance barely wider than the map's errors can therefore leave a sliver between neighbors, or have the map refused.
- A sliver that the tolerance fails to close is drawn as ground outside the map, with no error.
- A tolerance joins corners even where neighbors already agree. On a border whose edges are about as short as the tolerance, that often moves corners past each other, and the map is refused.
- The default tolerance is 1e-12 of the largest coordinate of any corner. A map that's tiny beside its distance from the origin needs a smaller one.
- A distance of exactly the tolerance is within it.
- A corner that's given within 0.15 of the tolerance of an edge stays on that edge, however joining moves the two, unless it's moved past the edge's end.
- A tolerance doesn't fold a sharp tip or notch flat, unless a corner of one side is within 0.3 of the tolerance of the other. A folded notch becomes a slit, and a folded tip is refused. The same goes for a tip where a region's rings touch, and for a narrow neck of its ground between a corner and a side.
- Coordinates may be up to ±1e300.
- A landmark that's exactly on a border is refused, since it's in neither region. It's judged by the borders as they are once corners have been joined.
- If joining corners flattens a ring, or gives regions a fault that they didn't have as given, the refusal blames the tolerance and names one of them. A region whose own rings are only right once they're joined is judged as it is then.
- Two regions are only said to overlap if neither is at fault by itself. A region is at fault if its holes share a side with each other or with its outline, even if other regions fill them.
- The place that's named for an overlap is in it or on its rim, once corners have been joined. If the overlap is too thin to hold a float there, it's the nearest one.
- A roughness that depends on which of two kinds is given first is refused.
- An edge whose roughness is 0 gets no extra points. Nor does an edge or a piece that's within a few bits of something else, or too short for floats to bend.
- An edge's bends, at any depth, stay within the rectangle around it grown by half its length times its roughness. Borders with the outside wander too, so they may leave the map's frame unless their roughness is 0.
- An edge's bends depend only on the seed, its roughness, and what's within reach of it. Reordering regions or editing a distant part of the map doesn't change them, unless that changes which corners are joined.
- A long edge may narrow another far from where the two are close. Between the tips of two long, rough capes, a border is nearly straight for its whole length.
- A ring may touch itself at a corner, but not cross itself there. An outline or a hole may have a slit, which is a border with the same region on both sides.
- At a detail, a piece is bent where depth bends it, if it's longer than the detail and its reach meets the window, if there is one. Its reach is the rectangle around it, grown by half its length times its roughness. Both are measured in floats.
- A window includes its sides, and may have no width or height. Nothing is clipped to it.
- A window gives every region and border that shows in it, in order. It gives no border whose reach misses it, and no region that neither shows nor has an edge whose reach meets it. Which ones it gives doesn't depend on the detail, and a window that contains it gives them all too.
- A detail that isn't a finite number above 0 is refused. So is a window that has a number that isn't finite or a low side above its high side, and a point that isn't finite.
- A window or a click may take longer where it needs a very long, rough edge, since that edge's first bend depends on every edge within its reach.
- A map's places are from 0 to 9, and any other number is refused. Every way of drawing or clicking that map uses the same rounded bends.
- Each coordinate of a bend becomes the float nearest to the nearest decimal with that many places, and a zero has no minus sign. The halves are bent from the rounded point.
- A tie goes away from zero. It's judged by the float's exact value, so 0.125 becomes 0.13, but the float that prints as 2.675 is a little less, and becomes 2.67.
- Places don't round corners, landmarks, windows or clicks.
- Where a rounded bend would break a rule, another is tried, and if none fits, the piece stays straight.
- A rounded bend has to fit in the same room as any other: within its piece's reach, and strictly in its own share of the space beside each border and landmark, both as floats and as printed.
- An edge's first bend may be rounded onto its straight line. Its halves are then bent off the line if they have room. So an edge that's at least 9 last places long, with 4 of room beside its middle, is never dead straight from depth 2 on.
