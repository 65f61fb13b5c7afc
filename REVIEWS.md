# Reviews

## 2027-01-08, second review after crops (at 7268604)
The speed bug in the review below is wider than it says: it needs no crop and no branch, and happens even in a limit of 1 GiB. I found no other bug, and no wrong pixel or panic. Times are from an optimized build on 4 cores, with `threads: 4`.

### Bug: a larger limit can turn seconds into minutes in a plain chain too
```stet
photo = graph.input(20_000, 15_000, 3)
crisp = graph.blur(graph.sharpen(photo, 8.0, 80), 4.0)
soft = graph.box_blur(graph.blur(graph.box_blur(crisp, 100), 16.0), 100)
output = graph.box_blur(graph.shrink(soft, 2), 1000)
pixels = Plan(graph, output, limit, threads: 4, tile: (256, 64)).run([samples[..]])
```

**What it did.** It took 7.2 s in a limit of 512 MiB and 6.9 s in 2 GiB, but **116 s in 1 GiB.** That plan stores a 20000x15000 stage, where the one for 512 MiB stores the shrunk one.

**The right answer** is about 7 s, since the plan for 512 MiB takes 329 MB and so fits in 1 GiB too. The slow one takes 1,038 MB. NOTES.md says that a stage is stored only if that's clearly faster or the chain needs it to fit, and here it's neither. README.md warns only of limits near the least one, which is 11.9 MB.

It also happens when the planner chooses the tiles. In each of these, the faster plan for the smaller limit fits in the larger one, and the pixels are the same at all three limits.

| Input | Graph | Times | Least limit |
|-|-|-|-|
| 40,000 × 37,000 RGB | `blend(small, box_blur(small, 200), 50)`, where `small` is `blend(shrink(photo, 50), shrink(box_blur(shrink(photo, 10), 50), 5), 50)` | 2.7 s in 2 MiB, **187 s in 3 MiB**, 1.0 s in 4 MiB | 1,823,013 |
| 12,000 × 8,400 RGB | In turn: box blur 500, blur 8.0, box blur 3, sharpen 8.0 at 80, shrink 10, shrink 3, box blur 20 | 1.5 s in 2 MiB, **28 s in 3 MiB**, 0.5 s in 4 MiB | 434,712 |
| 12,000 × 8,400 RGBA | In turn: box blur 1,000, shrink 10, shrink 2, box blur 100 | 1.2 s in 3 MiB, **21 s in 4 MiB**, 0.6 s in 6 MiB | 1,074,592 |

The commit before crops (bb530eb) gives the same four slow plans. They're rare: by the planner's own estimates, a larger limit was over three times slower, and took over half a second, for 262 of 200,000 random graphs without crops.

### Named gap, for the owner to decide
- **Running a plan again can take the process 46 MiB past its limit,** where README.md says "a few MB more than `scratch_bytes`". Take an 8,000 × 6,000 RGBA input through box blurs of 1,000 and 300, a shrink by 2, and box blurs of 300, 300, 300 and 500. In a limit of 96 MiB, `scratch_bytes` is 95 MiB. Beyond the input and the output, the peak resident size grew by 105 MiB in the first `run_into` and by 142 MiB by the seventh, and stayed there for 30 runs. With `STET_MEMORY=340M` it grew by 110 MiB. README.md does say that memory which the allocator keeps isn't counted, but its figure could mislead someone who sizes a machine by it.

### What I tried
- The ticket's rule that graphs without a crop don't change, against bb530eb. On 20,000 random graphs with six sets of options each, the printed plans, scratch, refusals and `needs` were the same, and planning took about as long.
- Pixels against a model of my own in C, whole, in a region and in fixed tiles, with and without AVX-512: every radius, every factor, every thousandth of sigma, and 160 graphs of 40 to 160 steps with crops and several inputs. With AVX-512, also the widest and tallest pictures with 2 to 4 channels, and an input and an output of over 2^32 samples.
- 589 random graphs on pictures of up to 24 megapixels, at five limits and some with fixed tiles, timed against running one filter at a time. The slow ones had a small fixed tile with a wide halo, or were near their least limit.
- 971 random graphs in strips of 1,024 rows and in a 256 × 256 preview, timed against the whole run and against a plan for just the preview. A preview of two or four distant crops of one blur takes about 1 ms or less, at sides from 4,000 to 40,000.
- Planning ten kinds of graph with 100, 300 and 1,000 filters, at limits from 0 to 16 GiB. The slowest took 9 s.
- Peak resident size over repeated runs, for about 900 plans with wide halos.
- A separate project that adds the package with `stet add`, and builds both of README.md's examples. There, one plan gave the right pixels when run from parallel loops, tasks and several cores at once, in a canceled task, and after runs that were stopped by a limit on CPU time or memory.

## 2027-01-08, after crops (at 1081e5a)
One bug, in speed. I found no wrong pixel, wrong needed rectangle or panic. Times are from an optimized build on 4 cores, with `threads: 4`.

### Bug: with crops, a larger limit can turn seconds into minutes
```stet
photo = graph.input(40_000, 37_000, 3)
soft = graph.box_blur(graph.sharpen(graph.shrink(photo, 40), 2.0, 80), 100)
middle = graph.crop(soft, Rectangle(250, 231, 500, 463))
output = graph.blend(middle, graph.shrink(soft, 2), 50)
pixels = Plan(graph, output, limit, threads: 4).run([samples[..]])
```

**What it did.** It took 5.2 s in a limit of 2 MiB and 4.9 s in 4 MiB. **In 3 MiB it was still running after 9 minutes,** when I stopped it. That plan stores the 1000x925 stage in 4x2 tiles on one thread.

**The right answer** is about 5 s, since the plan for 2 MiB takes 1,789,884 bytes and so fits in 3 MiB too. README.md warns of slow runs only near the least limit, and 3 MiB is three times that (1,060,872). NOTES.md says that a stage is stored only if that's clearly faster or the chain needs it to fit, and here it's neither.

Two more cases use the same input, and each blends two crops of `soft` at 50 percent. Their pixels are the same at both limits. The second shows that plenty of memory is no cure.

| `soft` | Its crops | Smaller limit | Larger limit |
|-|-|-|-|
| `blur(shrink(box_blur(photo, 50), 40), 4.0)` | (0, 0, 125, 115) and (875, 810, 125, 115) | 0.14 s in 2 MiB | 27 s in 3 MiB |
| `shrink(blur(sharpen(photo, 8.0, 80), 16.0), 10)` | (0, 0, 100, 92) and (3900, 3608, 100, 92) | 6 ms in 1 MiB | 3.5 s in 64 MiB, and 3.6 s in 1 GiB |

### Named gaps, for the owner to decide
- **Passing a refusal's `needed` back can cost minutes.** Blur a 4,000 × 3,000 RGB input with sigma 2, and blend its crops (0, 0, 3950, 2950) and (50, 50, 3950, 2950). That took 114 s in the 8,187 bytes that the refusal asks for, 0.6 s in twice that, and 41 ms in 64 MiB. The refusal gives no warning.
- **A large graph can be refused a limit that one of its own plans fits.** Blur a 12,000 × 8,400 RGB input with sigma 2, and crop 500 × 500 at each (3000 × column, 2100 × row) of a 4 × 4 grid. Shrink each crop by 4 and blend it into those before it, row by row. `needed` is 140,625, yet the plan for that limit on one thread takes 127,098. The smallest random graph that did this had 31 filters, and one with 60 asked for 14.2 MB and then took 0.9 MB.
- **Distant crops of one filtered picture need a lot of scratch** (NOTES.md's open question). Opposite quarters of the 40,000 × 37,000 RGB blur, at sigma 2, need 371 MB, where README.md and NOTES.md say 361. They need as much if their shared source is only a crop of the input.
- **Distant crops of one input need a giant part,** though they take almost no scratch. For a blend of that input's opposite quarters, one pixel needs (0, 0, 20001, 18501), which is 1.1 GB. So strips save little memory there.
- **Another graph's node is accepted if the graphs were built alike.** With a 4 × 3 gray input in each of two graphs, one graph crops the other's node as if it were its own. The crop ticket says that a source from another graph is refused.

### What I tried
- 40,000 random graphs of all the filters against a model of my own, with sides from 1 to 4,194,304, and noise, stripes and checks for pictures. All had their `needs` compared, and 35,500 their pixels, whole or in a region. Each of those ran on two or three of the planner's plans, and on five with random tiles, threads, stored stages and all three methods. A quarter ran without AVX-512.
- 3,000 new seeds of testing/methods.stet.
- Crops, regions and parts made of the least and largest Ints, and sigmas of -0, the least float, infinity and NaN.
- Stacks of 50 and 200 cropped frames, which plan and run in under a second.
- One graph at many limits, by the clock for 400 graphs and by the planner's own estimates for over 100,000. That found the bug. The estimates showed no such case in 30,000 chains without branches.
