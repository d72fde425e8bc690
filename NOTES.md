# Notes

## Open questions about the spec
- **What is the camera?** The spec only says that it's invented. Here it sees one wavelength, gives
  16-bit counts, and follows Planck's law. README.md has its equation.
- **What is the tolerance?** Here it's 0.01 °C plus 10 parts in a million of the temperature in
  kelvin, and only outward: a fast range may be wider than the plain one, but never narrower.
- **Which region is right where two overlap?** Here either may be, so the pixel's range covers both,
  and both regions are judged by it. A door that's marked on top of a shiny hull therefore gets the
  hull's wide range, unless the hull is marked around it.
- **What if a count is too low for the stated air and reflections to explain?** Then the scene is
  described wrongly, or the pixel is dead. Here it gets no bounds at all, and isn't called cold.

## Rules that must always hold
1. A region is called below its limit only if the high estimate of every pixel in it is below it.
2. A saturated pixel is always marked as having no known upper bound, so a region that has one is
   never called below its limit.
3. The count of saturated pixels matches the plain version's exactly.
4. Temperatures agree with the plain version's within the tolerance.
5. If the camera, the air and the surface are as described, the true temperature is in the pixel's
   range, however shiny the surface is.
6. Every region that could exceed its limit is in the ranking, with the worst first.
7. An overlay never shows a pixel as safe if it could be over a limit.
