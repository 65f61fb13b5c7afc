# tilechain
Runs a whole chain of image filters tile by tile across threads, within a limit on scratch memory. You describe a graph of blurs, sharpens, shrinks, blends and crops. The planner works backward to find the halo that each tile needs, and decides which stages to recompute for each tile and which to store whole. The pixels are exactly those of running each filter over the whole picture in turn. A plan can also make [just a region](#regions), so a picture needn't fit in memory.

Add it with `stet add PATH/TO/THIS/FOLDER local/tilechain`, and then:

```stet
import local/tilechain { Graph, Plan }

fn main() {
  var graph = Graph.new()
  photo = graph.input(width: 4000, height: 3000, channels: 3)
  soft = graph.blend(photo, graph.blur(photo, sigma: 2.0), percent: 50)
  output = graph.sharpen(graph.shrink(soft, factor: 2), sigma: 1.0, percent: 80)

  // A chain that can't be fitted fails here, with a limit that would be enough.
  plan = Plan(graph, output, scratch_limit: 4 << 20, threads: 4)
  Console.print("{plan}")  // This shows the passes, tiles and halos.

  samples = List.filled(photo.shape.sample_count(), u8(200))
  pixels = plan.run([samples[..]])
  Console.print("{plan.shape} starts with {pixels[0]}")
}
```

demo/main.stet draws a picture, filters it and saves demo.ppm. Build it with `stet build demo/main.stet -o tmp/demo`, and run `tmp/demo`.

## Pictures and filters
A picture is bytes, row by row from the top with no gaps, and with each pixel's 1 to 4 channels side by side. Its width and height can each be up to 4,194,304. Each channel is filtered by itself, so premultiply alpha first. All rounding is to the nearest integer, with halves going up.

| Call on a Graph | Each sample of the result |
|-|-|
| `input(width, height, channels)` | Is supplied when the plan is run. |
| `blur(source, sigma)` | Is a Gaussian blur down the columns, rounded, and then along the rows. Sigma is from 0 to 16. For a wider one, chain three box blurs. |
| `box_blur(source, radius)` | Is the mean of the square of side 2 × radius + 1 around it. The radius is from 0 to 1,023. |
| `sharpen(source, sigma, percent)` | Moves away from its Gaussian blur by that percent of their distance, and stops at 0 and 255. It's the move that's rounded, so half a step darkens as much as it brightens. The percent is from 0 to 25,500. |
| `shrink(source, factor)` | Is the mean of a factor × factor block. Sizes round up, and a block that's cut short is the mean of the pixels that it has. The factor is from 1 to 2,048. |
| `blend(first, second, percent)` | Is that percent of the second picture and the rest of the first. Both have to have the same shape. |
| `crop(source, Rectangle(left, top, width, height))` | Is the source's, unchanged: the pixel at (x, y) is its pixel at (left + x, top + y). The result has that width and height, and the source's channels. |

Blurs and sharpens repeat a picture's edge pixels beyond its edges. The Gaussian's weights are whole 256ths: the bell is sampled at each whole distance, the share of each tail is rounded to 256ths, and a weight is the difference between two neighboring tails. testing/plain.stet has all of this as short, slow code.

A crop is a picture like any other, so a blur after it repeats the crop's edges, and a blur before it reads beyond them. It's never trimmed to fit. It's refused with the first that applies of `:unknown_node` for a source from another graph, `:empty_crop` for a width or height below 1, and `:crop_outside(source_shape)`.

**Small crops can be as far apart as you like.** In a limit with room for them and their halos, the planner stores the crops and makes nothing between them. Blending 256 × 256 corners of a filtered 24,000 × 16,000 picture takes 1 ms.

**Give large crops that are far apart a source each, unless it's an input.** If they share a filtered picture, a tile makes all of it that's between them, or else a crop is stored, so they needn't fit in a small limit. Blending opposite quarters of one 40,000 × 37,000 blur needs 371 MB (371,077,512 bytes), but if you call `blur` once for each, it streams in 4 MiB. The same goes for blending a crop and a shrink of one filtered picture, and for small, distant crops of such blends.

A node belongs to the graph that returned it. Another graph refuses it with `:unknown_node`, unless both were built alike up to that node, so that it means the same picture in each.

## Plans
| Call | What it does |
|-|-|
| `Plan(graph, output, scratch_limit, threads)` | Plans how to make `output`, without touching a pixel. Add `tile: (256, 64)` to fix the tile's width and height. |
| `plan.run(inputs)` | Returns the output's samples. It takes every input of the graph whole, in the order that they were declared. |
| `plan.run_into(inputs, edit output)` | Writes them into a picture that you already have. |
| `plan.shape`, `plan.scratch_bytes` | The output's shape, and the most scratch that a run holds at once. |

A call that's refused fails with a `Problem`, and changes nothing. A plan can be run any number of times.

- **Scratch** is all that the threads use for their tiles, plus the stages that are stored. Your inputs and output don't count, and nor do the plan, the lists' headers, a region's rectangle for each stage, the threads' stacks or memory that the allocator keeps after it's freed.
- **The limit is on scratch, and the process can grow by more.** Beyond your pictures and `scratch_bytes`, allow 10 MiB for a plan that stores no stage, and **100 MiB for one that does,** which prints a line that starts with `store`. Its passes free blocks of different sizes, which the allocator may keep, so it can grow again in later runs. For example, take an 8,000 × 6,000 RGBA input through box blurs of 1,000 and 300, a shrink by 2, and box blurs of 300, 300, 300 and 500. In a limit of 96 MiB it has 95 MiB of scratch, and the process grows by 98 MiB in one run and by 147 MiB in seven. These allowances are measured, and nothing enforces them. In 400 plans with up to 900 MiB of scratch, the most was 6 MiB extra without stored stages, and 75 MiB with them.
- **`threads` is a maximum.** Each takes a band of rows. A plan uses fewer if larger tiles are a better use of the memory. Pass no more than you have cores, since the planner counts on each: on 4 cores, a plan for 1,000 threads ran 6 times slower than one for 4.
- **`:does_not_fit(shortage)`** has `shortage.needed`, the least limit that gets a plan, on any number of threads. No choice of stored stages needs less, for up to 100 filters without branches or 13 in any graph. In a larger graph the search may have to drop some choices and miss a leaner plan, so a limit can be refused though it's as large as another plan's `scratch_bytes`.

### Choosing a limit
**Allow well over what a refusal asks for.** A limit near the least one means tiny tiles, and the refusal's text warns of that. Blur a 4,000 × 3,000 RGB input with sigma 2, and blend its crops (0, 0, 3950, 2950) and (50, 50, 3950, 2950), on 4 threads:

| Limit | 8,187 bytes, the least | 16 KiB | 32 KiB | 128 KiB | 1 MiB | 64 MiB |
|-|-|-|-|-|-|-|
| `run_into` | 50 s | 250 ms | 35 ms | 7 ms | 4 ms | 3 ms |

So start from four times `needed`, plus 1 MiB for each thread. For three in four random graphs, that's estimated to take at most 1.3 times as long as with no limit. The others gain from more, a few by ten times.

**A larger limit doesn't make a job much slower.** With the same graph, threads, tile and largest region, a run takes at most twice as long as in any smaller limit, plus 20 ms. That promise stops in three places:
- **It's for up to 16 filters in any graph, or 40 without branches.** Crops and blends count as filters. In a larger graph the planner drops some choices of stored stages, to keep planning quick. By its own estimates, some limit was then over twice as slow as a smaller one for 1 of 600 random graphs with 50 filters, and 2 of 300 with 100. Nothing bounds by how much.
- **It rests on estimates** that were fitted to the machine under [Speed](#speed), with a free core for each thread. On another processor, two plans that are estimated alike can differ by more.
- **It's for regions of about the largest size.** A plan isn't chosen for much smaller ones, so give a preview a plan of its own.

## Regions
A plan can make one region of the output from parts of the inputs, to preview a corner or to work through a picture that's larger than memory:

```stet
import local/tilechain { Graph, Part, Plan, Rectangle }

// This stands in for reading a rectangle of a file.
fn read_part(area: Rectangle, edit samples: List<u8>) {
  samples.clear()
  for y in area.top..area.top + area.height { samples.grow_by(area.width * 3, u8(y / 145)) }
}

fn main() {
  var graph = Graph.new()
  photo = graph.input(width: 40_000, height: 37_000, channels: 3)
  soft = graph.blend(photo, graph.blur(photo, sigma: 2.0), percent: 50)
  output = graph.shrink(soft, factor: 2)
  (width, height) = (output.shape.width, output.shape.height)
  plan = Plan(graph, output, scratch_limit: 4 << 20, threads: 4, largest_region: (width, 1024))

  var samples = List<u8>()
  for top in 0..height by 1024 {
    strip = Rectangle(0, top, width, min(1024, height - top))
    needed = plan.needs(strip)[0] else panic("the output depends on the photo")
    read_part(needed, edit samples)
    pixels = plan.run_region(strip, [Part { rectangle: needed, samples }])
    Console.print("{strip} needs {needed}, and starts with {pixels[0]}")
  }
}
```

That's demo/strips.stet. It takes 0.5 s, in a process of 312 MB, nearly all of which is one strip's input and output. A whole run needs 5.5 GB.

A `Rectangle(left, top, width, height)` is in its own picture's pixels, counted from 0. A region is a rectangle of the output, and its pixels are exactly those of the whole output there.

| Call | What it does |
|-|-|
| `Plan(…, largest_region: (width, height))` | Plans for any region up to that size, anywhere. Each side is cut to the output's, as `plan.largest_region` shows, and the default is the whole output. The scratch and a refusal's `needed` cover the worst place, and a stored stage is kept only as far as the region needs it. |
| `plan.needs(region)` | Returns the rectangle that the region needs of each input, or none for one that the output doesn't depend on. It touches no pixel. |
| `plan.run_region(region, parts)` | Returns the region's samples. It takes a `Part` for every input, in order: any rectangle inside the input that covers what's needed, and its samples, laid out as a picture. The part of an input that needs none is ignored. |
| `plan.run_region_into(region, parts, edit output)` | Writes them into a picture of the region's size that you already have. |

Working backward from the region, a blur or a sharpen grows the rectangle on every side by the distance of its farthest weight that isn't zero, and a box blur by its radius. A shrink multiplies it by its factor, a crop moves it by its left and top, and a blend needs it of both pictures, whatever the percent. At each stage it's cut to the picture, and a stage with several readers needs the smallest rectangle that holds all their needs.

So a region needs one rectangle of each input, even if that input's crops are far apart and the rectangle is giant. To get small ones, declare the input once for each crop.

The first of these refusals that applies is given:
1. `:empty_region`, `:region_outside(output_shape)` or `:region_too_large(largest_region)`, which `needs` gives too. `Plan` gives the first for a largest region below 1, and a whole run gives the last on a plan for less.
2. `:wrong_input_count(count)`, for the number of parts.
3. Input by input, `:part_outside(input, shape)`, `:part_too_small(input, needed)` or `:wrong_input_size(input, size)`.
4. `:wrong_output_size(size)`.

## How a tile is made
The planner picks a method for each pass, and a printed plan names it unless it's buffered. The pixels are the same either way.

- **Streamed** is the usual one (src/stream/). The tile is a tall strip, which is split into a plane for each channel and goes through all the filters a few rows at a time. Each filter keeps only a ring of the rows that its readers still need, so the work stays in the cache and a tile's height costs next to nothing.
- **Streamed by channel** does that for one channel at a time, so that a strip can be wider in the same memory. It pays when the halos are wide.
- **Buffered** has each filter make all of its part of the tile before the next one starts. It's usually several times slower, and is left for tiny tiles, for some wide box blurs and steep shrinks, and for a pass that needs one stage at two scales.

## Speed
These times are from a 4-core AMD EPYC with AVX-512 and VNNI. Without AVX-512 the batch below takes twice as long, and with neither it's an estimated six times. ARM wasn't measured.

bench/batch.stet plans and runs three chains of ten filters on three grainy pictures, on 4 threads, in limits of 64 MiB and 4 MiB. All 18 jobs take 0.7 s. The limit makes little difference, and no plan takes more than 16 MB of scratch.

| Picture | Clean-up | Retouch, with wide halos | Overview |
|-|-|-|-|
| 12,000 × 8,400 RGB | 40 ms | 76 ms | 10 ms |
| 9,000 × 6,000 RGBA | 29 ms | 57 ms | 8 ms |
| 20,000 × 15,000 gray | 37 ms | 68 ms | 9 ms |

bench/main.stet compares the clean-up with running one filter at a time, on an RGB picture:

| Picture | As one chain, in 8 MiB | The same on one thread | One filter at a time, with the same loops on 4 threads |
|-|-|-|-|
| 12,000 × 8,400 (300 MB) | 0.04 s | 0.15 s | 0.18 s |
| 40,000 × 37,000 (4.4 GB) | 0.9 s | 2.9 s | 8.2 s |

bench/strips.stet makes the batch in full-width strips of 1,024 rows, on plans for that size. Each job takes 1.0 to 1.2 times as long as its whole run. But every strip, and each thread's band of it, makes its own halo again. So on a 16,000 × 16,000 RGB picture with no shrink, three box blurs take 1.6 times as long in such strips at radius 20, 2.1 times at radius 100 and up to 3.8 times at radius 300. **If the halos add up to more than about 150 of the output's rows, use taller strips.**

A crop costs about one copy within the cache. On the 40,000 × 37,000 picture, a blur with sigma 2 takes 0.8 to 0.9 s, with or without a crop to 39,000 × 36,000 before or after it. Cropped to 256 × 256 it takes 0.2 ms, since a run makes only what the output needs.

Planning takes about 0.2 ms for ten filters, 10 ms for a hundred, 0.1 s for 300 and half a second for 1,000. With many branches, 17 to 100 filters can take 50 to 100 ms. A refusal or a limit near the least can take several times that, and many long branches are worse still: refusing 400 such filters took 2 s, and 2,400 took 13 minutes.

## What's proved, and what isn't
A run is proved to finish, and to keep to your limit on scratch. **That its pixels are right is only tested,** apart from the steps below. Nothing is proved about how long a plan takes to make or to run.

A filter's *footprint* is the pixels that it reads to make a part of its result. The proofs take each footprint's size from the code, and that those sizes are the ones under [Regions](#regions) is only tested, except for a crop's.

**Proved about a run,** of the whole output or a region, for every graph, tile size, thread count and method:
- It never panics, and it always ends. Running out of memory is outside the proof.
- `run` and `run_into` fail exactly when the plan is for less than the whole output, a picture has the wrong size or the number of inputs is wrong, and `run_into` then leaves the output alone.
- `needs`, `run_region` and `run_region_into` fail exactly when one of their refusals above applies, and the last then leaves the output alone. A part never has to cover more than `needs` gave. Which refusal you get is only tested.
- Of each stage and input, a region needs just the smallest rectangle that holds the footprints of the filters that read it. Wherever the region is, that's no more than the plan allowed for.
- During each pass, the stored pictures and every thread's buffers, rings and lines add up to no more than `scratch_bytes`. That counts the bytes that the run asks for. How many the runtime takes for them is only tested.
- Working through a band's tiles allocates nothing.
- All through the graph, a filter's footprint is inside what it's given: a tile with its halo, a part of an input or a stored stage. A stored stage or a tile buffer is kept until its last reader has run.
- Each buffer, ring and line is large enough for any tile, and no two rings overlap.
- When a streamed filter asks for a row of its footprint, that row has been made and is still in its source's ring, in the slot that it was written to. For speed, the filters also load some samples beyond the footprint. That those don't affect a result is only tested.

**Proved about the arithmetic,** buffered and streamed:
- Given its two samples, each sample of a blend or a sharpen equals the definition above.
- Given its sum, each mean of a box blur or a shrink is rounded as defined. A streamed box blur with a radius of 4 to 26 updates its means row by row instead, and each update is exact, given how much the sum changed. A buffered shrink by 2 has its own formula, which is only tested.
- A crop moves the needed rectangle by just its left and top. A buffered crop copies each row unchanged from the right place. A streamed crop, which is the usual kind, is only tested.
- The proofs stop at those steps. Finding the samples and adding up the sums is only tested, and so is all of a Gaussian blur.

**Proved about graphs and planning:**
- A graph accepts a call exactly when its sizes and settings are in the ranges above and its nodes are the graph's own, as told by a hash. A refused call leaves it as it was, and one that's accepted adds just the input or the filter that you asked for. A crop gets the first of its refusals that applies.
- `Plan` refuses a node from another graph, an empty tile or largest region, or fewer than one thread. Any other call is refused only for its limit.
- A plan's `scratch_bytes` is within your limit, and no pass has more threads than you allowed.
- Once a chain has been refused, it gets a plan exactly when the limit is at least the refusal's `needed`, if the tile and the largest region are the same. That doesn't mean that it can't be done in less: for a large graph, `needed` can be many times too high.
- Planning always ends. That planning and building a graph don't panic is only tested, so the rules in this list are about the calls that return.

**Only tested:**
- That the pixels equal the plain filters', on random graphs with settings from all over their ranges, and with random tiles, methods, thread counts and stored stages. This is what covers the filters' loops, the Gaussian's weights, and that each filter is given the right pictures in the right order. test/built.sh does it with vector instructions and real threads. It also compares streamed tiles with buffered ones, on large pictures and on the whole batch.
- That a region's pixels equal the whole output's, and that nothing outside the needed rectangles affects them. That's tested in the same ways, from random parts whose other samples are spoiled. `needs` is compared with testing/regions.stet.
- That a small region allocates little on a plan for a large picture.
- That a larger limit isn't much slower, and that small crops don't cost more on a larger picture. The tests go by the planner's estimates, on random graphs. slow/limits.sh, which isn't run with them, compares limits by the clock. Other times are only measured, and no test holds them to a limit.
- That the runtime allocates no more than is counted, on random graphs. Those with crops are tested only as regions.
- That a stored stage is counted for no longer than it's needed.
- That no choice of stored stages fits in less than `needed`. That's tested against every choice in graphs of up to 15 filters, and against the planner's own plans for up to 25 without branches.
- That each pass gets the tile that you fixed.
- That planning doesn't panic, up to the largest pictures, settings and thread counts. Its other totals are Ints, which a graph would overflow by holding 131,072 of the largest pictures at once.

No rule rests on a check at run time. The code still has guards on indexes and sums, and those in a run are proved never to fail.
