# Notes

## Open questions
SPEC.md is a short brief, so these were decided without the owner.
- **What is a "kind of border"?** Each region has a kind, of the caller's own type, and a border's kind is the pair of kinds on its two sides. The outside of the map counts as a side. One border can't be singled out, except by giving its regions kinds of their own.
- **Do corners that aren't junctions move?** No. Every corner that the caller gives stays put, and each straight edge wanders by itself.
- **What if neighbors' corners differ by a rounding error?** "Sealed together" wins over "junctions never move": the corners are joined, at the one that was given first. A corner that's within the tolerance of two that stay put goes with whichever corner is nearest to it.
- **What if several corners are in a chain, each within the tolerance of the next?** No corner moves further than the tolerance, so they aren't all joined. Otherwise a finely drawn coast could shrink to a point. The price is that a tolerance barely wider than the map's errors can leave a sliver between neighbors, or have the map refused.
- **Should a sliver that the tolerance fails to close be refused?** It's drawn as ground outside the map, with no error. Refusing it would also refuse some thin straits that are meant.
- **Should a tolerance join corners that aren't copies of each other?** It does, even where neighbors already agree. On a border whose edges are about as short as the tolerance, that often moves corners past each other, and the map is refused. Joining only the ends of edges that have no match should help, but would redraw such maps.
- **May a long edge narrow another far from where the two are close?** It does. Between the tips of two long, rough capes, a border is nearly straight for its whole length. Fencing each piece again as it's bent would free it, but would redraw every seed's map.

## Rules that must always hold
1. Two neighbors get exactly the same points along their common border, so there's never a gap or an overlap between them.
2. My corners and junctions never move.
3. No border crosses or touches another, or itself, except at the corners where they already met.
4. Every landmark stays inside its region.
5. A finer outline passes through all the points of a coarser one, in the same order.
6. The same map and seed always give the same outlines.
7. A map that can't keep these rules, such as one whose regions overlap, is refused with the reason.

## Other rules
- The default tolerance is 1e-12 of the largest coordinate. A map that's tiny beside its distance from the origin needs a smaller one.
- A distance of exactly the tolerance is within it.
- A corner that's given within 0.15 of the tolerance of an edge stays on that edge, however joining moves the two, unless it's moved past the edge's end.
- A tolerance doesn't fold a sharp tip or notch flat, unless a corner of one side is within 0.3 of the tolerance of the other. A folded notch becomes a slit, and a folded tip is refused.
- Coordinates may be up to ±1e300.
- A landmark that's exactly on a border is refused, since it's in neither region. It's judged by the borders as they are once corners have been joined.
- A roughness that depends on which of two kinds is given first is refused.
- An edge whose roughness is 0 gets no extra points. Nor does an edge or a piece that's within a few bits of something else, or too short for floats to bend.
- An edge's bends, at any depth, stay within the rectangle around it grown by half its length times its roughness. Borders with the outside wander too, so they may leave the map's frame unless their roughness is 0.
- An edge's bends depend only on the seed, its roughness, and what's within reach of it. Reordering regions or editing a distant part of the map doesn't change them, unless that changes which corners are joined.
- A ring may touch itself at a corner, but not cross itself there. An outline or a hole may have a slit, which is a border with the same region on both sides.
