# Timings
bench/drill reviews a ten-minute drill: 18,000 frames of 640 × 512 with 40 regions, a new scene every
150 frames, and findings, a ranking and both overlays for each frame. On an AMD EPYC it takes:

| Two cores, AVX-512 | One core, AVX-512 | Two cores, AVX2 |
|-|-|-|
| 3.6 s | 5.6 s | 7.0 s |

bench/ times each call on its own, with 24 overlapping regions and random counts:

| Frame | `Scene` | `measure` | `risk_overlay` | `heat_overlay` |
|-|-|-|-|-|
| 640 × 512, AVX-512 | 0.21 ms | 0.18 ms | 0.02 ms | 0.04 ms |
| 640 × 512, AVX2 | 0.22 ms | 0.31 ms | 0.04 ms | 0.08 ms |
| 8192 × 8192, AVX-512 | 27 ms | 49 ms | 14 ms | 21 ms |

- Real pictures measure faster than random counts, since smooth background is looked up in a table.
- A heat overlay of the low estimates can take several times as long as one of the high estimates,
  because they're in the second core's cache.
- The drill's scene takes about 300 KB, half of it the table.

To time your own machine, run these from the package's folder:

    stet build bench/drill/main.stet -o tmp/drill && tmp/drill
    stet build bench/main.stet -o tmp/bench && tmp/bench 640 512
