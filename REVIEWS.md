# Reviews

## 2027-01-08, at 0edf036
I called the package from a program that isn't committed, and judged its answers with separate, exact geometry. Apart from the bugs below, all of this was right, and nothing panicked:

- 12,000 random maps with holes, pinches, landmarks and corners partway along edges, at scales from 1e-305 to 1e298, with and without places. On them I tried 970,000 clicks and 120,000 windows, on and beside bends, pieces and corners.
- 35,000 small maps, nearly half with overlaps, for whether each is refused and which regions are named.
- 53,000 maps with shaken corners and a tolerance. About 740 were refused, nearly all (in a sample) with different corners about a tolerance apart or a very narrow tip, as README.md warns.
- Rounding against exact decimals, at each number of places, and past 2^53 last places. Slits, reordered regions, an empty map, and the greatest depth and smallest detail at a point.
- Times for 100,000 regions, 40,000 islands, a ring of 200,000 corners, 500,000 landmarks, stripes and pies. The slowest was 17 s, to check a row of 30,000 islands with one more at x = 1e10.

### Bugs, worst first
**1. With places, a long border that has plenty of room can stay dead straight, at every depth and detail.**
- Input: land is (0,0) (1000,0) (1001,1000) (0,1000), with a landmark at (1000,500). Sea is (1000,0) (2000,500) (1001,1000). The roughness is 0.3 between them and 0 with the outside, with seed 525 and 0 places.
- Right answer: a coast that wanders. The ticket and `roughen`'s comment leave a piece straight if it has "no room", README.md if it's "squeezed into less than one" last place, and NOTES.md if its room is "about one wide". Here the sea side is over 100 wide: seed 2 bends at (1102,572). With no places, seed 525 gives 257 points at depth 8, out to x = 1035.
- What it did: the coast is just (1000,0) (1001,1000), at depths 1, 8 and 40 and at detail 1, with no warning.
- That's 2 seeds in 5,000, but on a small map it's common. In README.md's harbor map, move the coast to x = 10.1 and the harbor to (10,5), and give 0 places. The coast is straight for 149 of the seeds 0 to 999, including README.md's 7, though seed 2 shows that (12,5) fits.

**2. A tolerance has a good map refused, where a hole touches its outline at a sharp angle.**
- Input: region 0 is (0,0) (500,0) (509,0) (1000,0) (1000,1000) (0,1000), with the hole (500,0) (900,40) (500,500). Region 1 fills the hole. The tolerance is 1.
- Right answer: accepted. NOTES.md says that a sharp tip isn't folded unless a corner of one side is within 0.3 of the tolerance of the other. (509,0) is 0.9 from the hole's side, and no two different corners are closer than 9. The same ground is accepted at that tolerance when it's given as one ring that touches itself at (500,0).
- What it did: "regions 0 and 1 overlap near (500, 0)". It's accepted with a tolerance of 0.8, or the default.

**3. Three refusals give a false reason, against rule 7.** These are minor, but each sends the user looking for the wrong mistake.
- A sea (0,0) (10,0) (10,10) (0,10) has a hole for each of an island's two provinces, the rectangles from (2,2) to (5,5) and from (5,2) to (8,5), which are regions 1 and 2. It said "regions 0 and 1 overlap near (5, 2)", though they share no ground. It should accept the map, or blame the sea's holes, as it does when the provinces are left out.
- The regions (0,0) (1000,0) (1000,10) and (990,5) (5000,-3000) (5000,3000) overlap only from x = 990 to 1000. It said that they "overlap near (0, 0)", the far end of region 0.
- Two squares, from (0,0) to (10,10) and from (10,0) to (20,10), where the second has a landmark at (3.4e38,5), such as a file's mark for missing data. It said "region 0 has an outline or a hole with no area". It should name the stray landmark, as it does with a tolerance of 0.

### Known gaps, for the owner to decide
README.md or NOTES.md names each of these, and I tried them.

- **A hairline gap becomes a wide one, with no warning.** Take the squares from (0,0) to (10,10) and from (10.000001,0) to (20,10), with the default tolerance, roughness 0.9 everywhere and seed 7. At depth 5, clicks along y = 5 find no region from x = 8.5 to 12. Should so thin a sliver be refused?
- **Two capes flatten a whole border.** A border that's 100 long, with roughness 1, between the tips of two capes that are 100 long and 0.01 from its middle, strays at most 0.004 at depth 8. A reader of SPEC.md might expect it to narrow only near the tips.
- **Places don't round corners.** With 0 places, a corner at (4,20/3) still comes out as (4,6.666666666666667). A game that then rounds it loses the promise that borders don't cross. Should such a map be refused?
- **Nothing limits a tiny detail with no window.** The ticket's triangle has 18 million points at detail 0.00001, and 13 times as many for each tenth of the detail.

## 2027-01-08, at 2f6b202
This second review looked where the first didn't. The code is the same, so the bugs above are still open. I added the package to a separate program with `stet add`. Apart from the bugs below, all of this was right, and nothing panicked:

- README.md's example, a release of the importing program, polygons as JSON, a map shared between tasks, kinds that are themselves optional, and the demo with 2,500 seeds.
- Rule 11: 1,500 maps draw the same bits as they did before each of the last two tickets. Drawing takes within 4% of the time that it did before places.
- 9,400 maps with holes, slits and pinches, turned and shaken, at the default tolerance and three others. None was refused or had a gap.
- Each of those drawings, given back as a map. Two with places came back changed at the default tolerance, and none was refused.
- Depth 20, and 450 zooms of 11 tenfold steps each. The coast stays as rough, and no piece in the window is longer than the detail.
- Times with places, and for nested rings, combs, fans, slanted rows, an archipelago and a very wide ocean. The slowest was 54 s, to draw 2,000 nested squares, which is the square cost that README.md gives.

### Bugs, worst first
**1. With 1 or 2 places, two borders can lie on top of each other in the saved map.**
- Input: the one region (0,4) (2,4) (2,6) (0,6), with roughness 0.9, seed 96 and 1 place, at depth 4.
- Right answer: two borders that only meet at (0,4). Rule 3 holds "with or without places", and the ticket wants places for the decimals that get saved.
- What it did: one border starts (0,4) (0.1,4.1), and the other (0,4) (0.2,4.2). Those run along one line, so the region has a spike with no width. The floats miss each other by a rounding error, so the proof holds of them, but not of the decimals that they print as.
- Given that outline back, `roughen` says "region 0 crosses itself, or has a misplaced hole, near (0, 4)". It accepts it with a tolerance of 0, but not once it's in whole tenths, as a game might store it.
- It's rare, and I only saw borders touch, never cross. On a 3 by 3 grid of squares that are 2 wide, with the same roughness, places and depth, it's 8 of the seeds 0 to 999. On a 10 by 10 grid of unit squares, with roughness 0.5 and 2 places, at depth 6, it's 4 of the seeds 0 to 199. Seed 134 is one, at (7.02,1.98). I saw none with 0 places.

**2. A tolerance that's far too wide takes many minutes to be refused.**
- Input: a 200 by 200 grid of squares that fills (0,0) to (1,1), with a tolerance of 1. A user could give that by thinking in pixels or meters, for a map that's in fractions or degrees.
- Right answer: a refusal in a second or so. The same map is accepted in 0.6 s with the default tolerance, and README.md says that 100,000 regions take under 2 seconds to check. Its square cost is for edges that are all within reach of each other, and these aren't.
- What it did: it ran for 15 minutes, and then said "region 0 has an outline or a hole with no area". The time grows with the square of the map: 3 s for 2,500 regions, and 41 s for 10,000.
- It also happens with no tolerance given. A 200 by 200 grid of unit squares with one landmark at (3.4e38,5), as in the first review's bug 3, took 5 minutes to be refused. With a tolerance of 0, that takes 0.6 s.

### Known gaps, for the owner to decide
- **A harbor that's typed on a slanting coast can flatten all of it, with no warning.** Land is (0,0) (10,0) (13,10) (0,10), and sea is (10,0) (20,5) (13,10), with roughness 0.9 between them. Of the nine landmarks (10.3,1), (10.6,2) … (12.7,9), which are all on the coast as typed, five are refused and two work. With (12.1,7) or (12.7,9), the coast has no bends at depth 8. NOTES.md allows that "within a few bits of something else". Should a landmark that close be refused too?
- **A roughness can be refused as one-sided for a rounding error.** `0.2 + kind.wildness + other.wildness`, with 0.1 and 0.3, gives 0.6000000000000001 one way and 0.6 the other. The map is refused because its roughness "depends on which kind is first", though the formula looks even.
- **Landmarks slow a click as edges do.** NOTES.md's limit only names the edges within a long edge's reach. With 100,000 landmarks on the harbor map's land, a click near the coast takes 26 ms, against 0.01 ms with none.
