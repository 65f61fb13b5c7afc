# Reviews

## 2027-01-08, after crops (at 1081e5a)
One bug, in speed. I found no wrong pixel, wrong needed rectangle or panic. Times are from an optimized build on 4 cores, with `threads: 4`.

### Bug: with crops, a larger limit can turn seconds into minutes
```stet
photo = graph.input(40_000, 37_000, 3)
soft = graph.box_blur(graph.sharpen(graph.shrink(photo, 40), 2.0, 80), 100)
middle = graph.crop(soft, Rectangle(250, 231, 500, 463))
output = graph.blend(middle, graph.shrink(soft, 2), 50)
pixels = Plan(graph, output, limit, threads: 4).run([samples[..]])
```

**What it did.** It took 5.2 s in a limit of 2 MiB and 4.9 s in 4 MiB. **In 3 MiB it was still running after 9 minutes,** when I stopped it. That plan stores the 1000x925 stage in 4x2 tiles on one thread.

**The right answer** is about 5 s, since the plan for 2 MiB takes 1,789,884 bytes and so fits in 3 MiB too. README.md warns of slow runs only near the least limit, and 3 MiB is three times that (1,060,872). NOTES.md says that a stage is stored only if that's clearly faster or the chain needs it to fit, and here it's neither.

Two more cases use the same input, and each blends two crops of `soft` at 50 percent. Their pixels are the same at both limits. The second shows that plenty of memory is no cure.

| `soft` | Its crops | Smaller limit | Larger limit |
|-|-|-|-|
| `blur(shrink(box_blur(photo, 50), 40), 4.0)` | (0, 0, 125, 115) and (875, 810, 125, 115) | 0.14 s in 2 MiB | 27 s in 3 MiB |
| `shrink(blur(sharpen(photo, 8.0, 80), 16.0), 10)` | (0, 0, 100, 92) and (3900, 3608, 100, 92) | 6 ms in 1 MiB | 3.5 s in 64 MiB, and 3.6 s in 1 GiB |

### Named gaps, for the owner to decide
- **Passing a refusal's `needed` back can cost minutes.** Blur a 4,000 × 3,000 RGB input with sigma 2, and blend its crops (0, 0, 3950, 2950) and (50, 50, 3950, 2950). That took 114 s in the 8,187 bytes that the refusal asks for, 0.6 s in twice that, and 41 ms in 64 MiB. The refusal gives no warning.
- **A large graph can be refused a limit that one of its own plans fits.** Blur a 12,000 × 8,400 RGB input with sigma 2, and crop 500 × 500 at each (3000 × column, 2100 × row) of a 4 × 4 grid. Shrink each crop by 4 and blend it into those before it, row by row. `needed` is 140,625, yet the plan for that limit on one thread takes 127,098. The smallest random graph that did this had 31 filters, and one with 60 asked for 14.2 MB and then took 0.9 MB.
- **Distant crops of one filtered picture need a lot of scratch** (NOTES.md's open question). Opposite quarters of the 40,000 × 37,000 RGB blur, at sigma 2, need 371 MB, where README.md and NOTES.md say 361. They need as much if their shared source is only a crop of the input.
- **Distant crops of one input need a giant part,** though they take almost no scratch. For a blend of that input's opposite quarters, one pixel needs (0, 0, 20001, 18501), which is 1.1 GB. So strips save little memory there.
- **Another graph's node is accepted if the graphs were built alike.** With a 4 × 3 gray input in each of two graphs, one graph crops the other's node as if it were its own. The crop ticket says that a source from another graph is refused.

### What I tried
- 40,000 random graphs of all the filters against a model of my own, with sides from 1 to 4,194,304, and noise, stripes and checks for pictures. All had their `needs` compared, and 35,500 their pixels, whole or in a region. Each of those ran on two or three of the planner's plans, and on five with random tiles, threads, stored stages and all three methods. A quarter ran without AVX-512.
- 3,000 new seeds of testing/methods.stet.
- Crops, regions and parts made of the least and largest Ints, and sigmas of -0, the least float, infinity and NaN.
- Stacks of 50 and 200 cropped frames, which plan and run in under a second.
- One graph at many limits, by the clock for 400 graphs and by the planner's own estimates for over 100,000. That found the bug. The estimates showed no such case in 30,000 chains without branches.
