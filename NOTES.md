# Notes

## Open questions about the spec
None.

## Rules that must always hold
1. A region is called below its limit only if the high estimate of every pixel in it is below it.
2. A saturated pixel is always marked as having no known upper bound, so a region that has one is
   never called below its limit.
3. The count of saturated pixels matches the plain version's exactly.
4. Temperatures agree with the plain version's within the tolerance.
5. If the camera, the air and the surface are as described, the true temperature is in the pixel's
   range, however shiny the surface is.
6. Every region that could exceed its limit is in the ranking, with the worst first.
7. An overlay never shows a pixel as safe if it could be over a limit.
8. No text of a reading or a drill gives a temperature under absolute zero.
9. No pixel has a high estimate under -100 °C, so no region is cleared on the strength of one. A
   count that would give one is too low to explain, and gets neither bound.
10. A region is called below for a drill only if it was seen, and below, from start to end. Every
    other region is in the drill's ranking.
11. A region's four totals add up to exactly the drill's length.
12. If any of a region's findings had no known upper bound, its peak for the drill has none.
13. A drill's memory grows only with its names, and a refusal leaves it as it was.
14. A region is called over for a drill exactly when its time over in some spell reaches the
    shortest spell.
15. With a shortest spell of 1, which is the default, nothing is a flicker: every answer is that of
    a drill that counts all time over.
16. Leaving out readings that lack a region's name never changes that region's summary.
17. In a finding, the saturated pixels and those too low to explain add up to exactly its pixels
    with no known upper bound.

## Other rules that a user would notice
- The camera sees one wavelength, gives 16-bit counts, and follows Planck's law. README.md has its
  equation.
- The tolerance is 0.01 °C plus 10 parts in a million of the temperature in kelvin, and only outward:
  a fast range may be wider than the plain one, but never narrower.
- Absolute zero is the F32 -273.15, which is 6 millionths of a degree above the exact one.
- A surface's glow counts as none if it adds under 1/8192 of a count, at the lowest transmission and
  emissivity.
- A count that's too low to explain gets no bounds at all, and isn't called cold. A saturated count
  is never too low, so it keeps its low estimate even if the camera saturates under -100 °C.
- Where regions overlap, a pixel's range covers all their surfaces, and each region is judged by it.
  A door that's marked on top of a shiny hull therefore gets the hull's wide range, unless the hull is
  marked around it.
- The pixel has no bounds if any of those surfaces can't explain its count. So a painted door at
  250 °C, marked on a hull that's said to reflect a fire, is only "possibly over" a limit of 200 °C.
- A range's text is rounded outward to whole degrees, so a finding can read "below its limit of
  72 °C, at 60 to 72 °C".
- A temperature that's exactly at the limit isn't below it. A region is over if any pixel's low
  estimate is at or above the limit.
- Ties in the ranking go to the region whose low estimate is further past its limit, and then to
  the one that was marked first.
- A shape that leaves the frame, or covers no pixel, is refused. Clipping it could clear a region
  that the camera hasn't seen.
- A polygon covers each pixel whose center it winds around. A center that's exactly on an edge goes
  to the polygon on its right.
- The risk overlay shows a pixel that's in several regions against the lowest of their limits.
- A count above the saturation count is read as the saturation count.
- Settings outside these ranges are refused, so that the F32 arithmetic can't overflow: emissivity
  and transmission from 0.001 to 1, temperatures of air and reflections from -273.15 to 10,000 °C,
  wavelength from 0.5 to 100 microns, and gain from 1 to 1e12. A limit has to be finite, and at
  least -273.15 °C. A frame has to be at least 1 by 1, and the saturation count has to be above the
  dark count.
- A report doesn't close a drill, so the next reading may be timed before that report's end.
- A drill whose hold and shortest spell are both under 1 is refused for its hold.
- Texts give pixels and flickers in plain digits, as in "1200 flickers ignored".
- A reading with no regions is allowed. It changes no summary, but the next reading and a report's
  end have to come after it.
- A reading with several faults is refused for its time, or else for its first region at fault.
- In a drill, limits of 0 and -0 are the same, and a summary shows the first that it was given.
- Both rankings work out how far a peak is past its limit in F64, so two peaks may tie if their
  limits are billions of degrees.
