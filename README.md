# tilechain
This Stet package runs a chain of image filters on giant pictures, quickly and in little memory. Applying ten filters one at a time would write ten giant temporary pictures. Here you describe all of the blurs, sharpens, shrinks, blends and crops first, and several threads then take one small tile of the picture at a time through all of them. The pixels are exactly those that you'd get by running each filter over the whole picture in turn.

## Filtering a picture
Add the package to your project with `stet add PATH/TO/THIS/FOLDER local/tilechain`. Then describe your filters in a `Graph`, make a `Plan` for it, and run that plan on your picture's bytes.

A plan takes a limit on its *scratch*, which is the working memory that a run uses beside your input and output. If the filters can't be run within the limit, `Plan` fails before any work starts, and tells you a limit that is enough.

```stet
import local/tilechain { Graph, Plan }

fn main() {
  var graph = Graph.new()
  photo = graph.input(width: 4000, height: 3000, channels: 1)
  soft = graph.blend(photo, graph.blur(photo, sigma: 2.0), percent: 50)
  output = graph.sharpen(graph.shrink(soft, factor: 2), sigma: 1.0, percent: 80)

  plan = Plan(graph, output, scratch_limit: 4 << 20, threads: 4)
  Console.print("{plan}")

  // This gray picture is dark on the left, and light on the right.
  samples = List.filled_by(4000 * 3000, i => if i % 4000 < 2000 { u8(40) } else { 200 })
  pixels = plan.run([samples[..]])
  Console.print("across the edge: {pixels[997..1003].map(pixel => Int(pixel))}")
}
```

It prints the plan, and then six pixels of the result:

```text
431392 bytes of scratch
output 2000x1500x1 in 1000x375 tiles on 4 threads, streamed
  blur 4000x3000x1, halo 6
  blend 4000x3000x1, halo 6
  shrink 2000x1500x1, halo 3
  sharpen 2000x1500x1, halo 0
across the edge: [39, 37, 43, 197, 204, 202]
```

Each filter's result is called a *stage*, and the plan has a line for each. A filter such as the sharpen reads the pixels around the one that it makes, so the stages before it have to make an extra border around each tile. That border is the *halo*, and the plan gives its width in pixels.

This plan has one *pass* over the picture, which makes every stage afresh for each tile. Where the halos are wide, it can be better to *store* a stage whole, in a pass of its own. The planner decides that for you.

For a picture to look at, build the demo with `stet build demo/main.stet -o tmp/demo`, and run `tmp/demo`, which saves demo.ppm. If your picture doesn't fit in memory, you can make the output one rectangle, or [*region*](#regions), at a time.

## What's proved, and what's only tested
Stet's compiler proves these for every graph, tile size and thread count:
- **A run always finishes, and never panics,** unless the machine runs out of memory.
- **A run keeps to your limits** on scratch and threads, going by the bytes that it asks for. A thread allocates nothing as it works through its tiles.
- **A tile has all the pixels that its filters need.** Those are made before they're read, and kept until they have been. The proof takes from the code how far each filter reaches. For speed, some filters also load pixels that they don't need.
- **A region needs no more of an input** than the smallest rectangle that holds what those filters need, and that rectangle is always enough.
- **A call is refused exactly when one of the reasons on this page applies.** A refused call leaves your graph and your output as they were, and one that a graph accepts adds just what you asked for.
- **The limit in a refusal gets a plan, and no smaller one does,** for the same tile and largest region. For a large graph, it can still be many times more than the best plan would need.
- **Planning always ends.**
- **Single steps of the arithmetic are exact.** A blend or a sharpen is right given its two samples, and the mean of a box blur or a shrink is rounded correctly given its sum. One formula for shrinking by 2 is only tested, and so are the sums themselves, all of a Gaussian blur and the usual way that a crop copies its rows.

These are only tested:
- **The pixels are right,** whole or in a region, and nothing outside the needed rectangles affects them. The tests compare random graphs, tiles, threads and stored stages with the short, slow filters in testing/plain.stet.
- Each filter reaches as far as [Regions](#regions) says, and you get the first of several refusals that apply. For a crop, both of these are proved.
- Building a graph and planning don't panic, so what's proved of those is about the calls that return.
- The runtime allocates no more than a run counts, a stored stage is counted for no longer than it's needed, and each pass gets the tile that you fixed.
- The promises under [Limits and speed](#limits-and-speed) hold. The least limit is tested against every choice of stored stages for up to 15 filters, and against the planner's own plans for up to 25 without branches. The tests of time go by the planner's estimates, and only slow/limits.sh goes by the clock. The other times on this page, and the allowances for memory beyond the limit, are just measurements.

The planner's search for the fastest plan isn't proved. Its answer is checked against your limit on every call, and if it didn't fit, you'd get a plan that's proved to.

## Pictures and filters
A picture is a list of bytes, or *samples*, row by row from the top with no gaps, and with each pixel's 1 to 4 channels side by side. Its width and height can each be up to 4,194,304. Each channel is filtered by itself, so premultiply alpha first. All rounding is to the nearest integer, with halves going up.

| Call on a Graph | Each sample of the result |
|-|-|
| `input(width, height, channels)` | Is supplied when the plan is run. |
| `blur(source, sigma)` | Is a Gaussian blur down the columns, rounded, and then along the rows. Sigma is from 0 to 16. For a wider one, chain three box blurs. |
| `box_blur(source, radius)` | Is the mean of the square of side 2 × radius + 1 around it. The radius is from 0 to 1,023. |
| `sharpen(source, sigma, percent)` | Moves away from its Gaussian blur by that percent of their distance, and stops at 0 and 255. It's the move that's rounded, so half a step darkens as much as it brightens. The percent is from 0 to 25,500. |
| `shrink(source, factor)` | Is the mean of a factor × factor block. Sizes round up, and a block that's cut short is the mean of the pixels that it has. The factor is from 1 to 2,048. |
| `blend(first, second, percent)` | Is that percent of the second picture and the rest of the first. Both have to have the same shape. |
| `crop(source, Rectangle(left, top, width, height))` | Is the source's, unchanged: the pixel at (x, y) is its pixel at (left + x, top + y). The result has that width and height, and the source's channels. |

Blurs and sharpens repeat a picture's edge pixels beyond its edges. The Gaussian's weights are whole 256ths: the bell is sampled at each whole distance, the share of each tail is rounded to 256ths, and a weight is the difference between two neighboring tails.

A crop is a picture like any other, so a blur after it repeats the crop's edges, and a blur before it reads beyond them. It's never trimmed to fit. It's refused with the first that applies of `:unknown_node`, `:empty_crop` for a width or height below 1, and `:crop_outside(source_shape)`.

Each call returns a `Node`, which names its picture. Another graph refuses that with `:unknown_node`, unless both were built alike up to that node, as told by a 64-bit hash.

## Plans
| Call | What it does |
|-|-|
| `Plan(graph, output, scratch_limit, threads)` | Plans how to make `output`, without touching a pixel. Add `tile: (256, 64)` to fix the tile's width and height. |
| `plan.run(inputs)` | Returns the output's samples. It takes every input of the graph whole, in the order that they were declared. |
| `plan.run_into(inputs, edit output)` | Writes them into a picture that you already have. |
| `plan.shape`, `plan.scratch_bytes` | The output's shape, and the most scratch that a run holds at once. |

A call that's refused fails with a `Problem`. A plan needs at least one thread, and a tile of at least one pixel. A run needs the right number of inputs, and pictures of the right sizes. You can run a plan any number of times.

`threads` is a maximum, and a plan uses fewer if larger tiles are a better use of the memory. Pass no more than you have cores, since the planner counts on having a core for each.

A printed plan says how each pass makes its tiles, which never changes the pixels. Most are *streamed*, which takes a tall strip through all the filters a few rows at a time. With wide halos they may be *streamed by channel*, so that a strip can be wider in the same memory. A pass that says neither is *buffered*: each filter finishes its part of the tile before the next one starts. That's usually slower, and is left for tiny tiles, some wide box blurs and steep shrinks, and a pass that needs one stage at two scales.

## Regions
A plan can make one region of the output from parts of the inputs, to preview a corner or to work through a picture that's larger than memory. This program takes about 300 MB, where a whole run would need 5.5 GB:

```stet
import local/tilechain { Graph, Part, Plan, Rectangle }

// This stands in for reading a rectangle of a file.
fn read_part(area: Rectangle, edit samples: List<u8>) {
  samples.clear()
  for y in area.top..area.top + area.height { samples.grow_by(area.width * 3, u8(y / 145)) }
}

fn main() {
  var graph = Graph.new()
  photo = graph.input(width: 40_000, height: 37_000, channels: 3)
  soft = graph.blend(photo, graph.blur(photo, sigma: 2.0), percent: 50)
  output = graph.shrink(soft, factor: 2)
  (width, height) = (output.shape.width, output.shape.height)
  plan = Plan(graph, output, scratch_limit: 4 << 20, threads: 4, largest_region: (width, 1024))

  var samples = List<u8>()
  for top in 0..height by 1024 {
    strip = Rectangle(0, top, width, min(1024, height - top))
    needed = plan.needs(strip)[0] else panic("the output depends on the photo")
    read_part(needed, edit samples)
    pixels = plan.run_region(strip, [Part { rectangle: needed, samples }])
    Console.print("{strip} needs {needed}, and starts with {pixels[0]}")
  }
}
```

It prints 19 lines, which begin with these:

```text
(0, 0, 20000, 1024) needs (0, 0, 40000, 2054), and starts with 0
(0, 1024, 20000, 1024) needs (0, 2042, 40000, 2060), and starts with 14
```

A `Rectangle(left, top, width, height)` is in its own picture's pixels, counted from 0. A region is a rectangle of the output, and its pixels are exactly those of the whole output there.

| Call | What it does |
|-|-|
| `Plan(…, largest_region: (width, height))` | Plans for any region up to that size, anywhere. Each side is cut to the output's, as `plan.largest_region` shows, and the default is the whole output. The scratch and a refusal's `needed` cover the worst place, and a stored stage is kept only as far as the region needs it. |
| `plan.needs(region)` | Returns the rectangle that the region needs of each input, or none for one that the output doesn't depend on. It touches no pixel. |
| `plan.run_region(region, parts)` | Returns the region's samples. It takes a `Part` for every input, in order: any rectangle inside the input that covers what's needed, and its samples, laid out as a picture. The part of an input that needs none is ignored. |
| `plan.run_region_into(region, parts, edit output)` | Writes them into a picture of the region's size that you already have. |

Working backward from the region, a blur or a sharpen grows the rectangle on every side by the distance of its farthest weight that isn't zero, and a box blur by its radius. A shrink multiplies it by its factor, a crop moves it by its left and top, and a blend needs it of both pictures, whatever the percent. At each stage it's cut to the picture, and a stage with several readers needs the smallest rectangle that holds all their needs.

The first of these refusals that applies is given:
1. `:empty_region`, `:region_outside(output_shape)` or `:region_too_large(largest_region)`, which `needs` gives too. `Plan` gives the first for a largest region below 1, and a whole run gives the last on a plan for less.
2. `:wrong_input_count(count)`, for the number of parts.
3. Input by input, `:part_outside(input, shape)`, `:part_too_small(input, needed)` or `:wrong_input_size(input, size)`.
4. `:wrong_output_size(size)`.

## Limits and speed
### Choosing a limit
A limit that's too small is refused with `:does_not_fit(shortage)`, and `shortage.needed` is the least limit that gets a plan, on any number of threads. **Start from four times that, plus 1 MiB for each thread,** since a limit near the least one means tiny tiles. One job took 50 s in its least limit of 8,187 bytes, 250 ms in twice that, and 4 ms in 1 MiB. About one graph in four gains from more still.

No choice of stored stages needs less than `needed`, for up to 13 filters in any graph, or 100 without branches. In a larger graph the planner may miss a leaner choice, so it can refuse a limit that's as large as another plan's `scratch_bytes`.

**A larger limit doesn't make a job much slower.** With the same graph, threads, tile and largest region, a run takes at most twice as long as in any smaller limit, plus 20 ms. That promise stops in three places:
- It's for up to 16 filters in any graph, or 40 without branches, counting crops and blends. Larger graphs rarely break it, but nothing bounds by how much.
- It rests on estimates that were fitted to the machine under [Measured times](#measured-times), with a free core for each thread. On another processor, two plans that are estimated alike can differ by more.
- It's for regions of about the plan's largest size, so give a small preview a plan of its own.

### Memory beyond the limit
Scratch is all that the threads use for their tiles, plus the stages that are stored. It leaves out your pictures, the plan, the lists' headers, a region's rectangle for each stage, the threads' stacks and memory that the allocator keeps after it's freed.

So beyond your pictures and `scratch_bytes`, **allow 10 MiB for a plan that stores no stage, and 100 MiB for one that does,** which prints a line that starts with `store`. That covers repeated runs, in which the process can keep growing for a while. These allowances are measured, and nothing enforces them.

### Crops that are far apart
**Small crops can be as far apart as you like, with one exception.** In a limit with room for them and their halos, the planner stores the crops and makes nothing between them. The exception is crops of a filtered picture that's been blended with itself at another scale or a distant place. The way around it is to give each side of that blend its own filters. For example, blend the middle of a 24,000 × 16,000 RGB blur with that blur's shrink by 2. Blending two opposite 256 × 256 corners of the result needs 288 MB, but only 197 KB if you call `blur` once for each side.

**Give large crops that are far apart their own filters too.** If they share a filtered picture, a tile makes all of it that's between them, or else a crop is stored. Blending opposite quarters of one 40,000 × 37,000 RGB blur needs 371 MB, but with a blur for each, it runs in 4 MiB. The same goes for blending a crop and a shrink of one filtered picture.

Distant crops of an input take little scratch. But a region needs one rectangle of each input, which holds all that's between them. To get small rectangles, declare the input once for each crop.

### Measured times
These are from 4 threads on an AMD EPYC with AVX-512 and VNNI. A run takes twice as long without AVX-512, and an estimated six times with neither. ARM wasn't measured.

| Ten filters | Picture | Limit | Time |
|-|-|-|-|
| With narrow halos | 12,000 × 8,400 RGB | 8 MiB | 40 ms, against 180 ms one at a time |
| With wide halos | 12,000 × 8,400 RGB | 4 to 64 MiB | About 80 ms |
| With narrow halos | 40,000 × 37,000 RGB | 8 MiB | 0.9 s, against 8.2 s one at a time |

Full-width strips of 1,024 rows usually take up to 1.2 times as long as a whole run. But a run keeps nothing for the next, so each strip makes its own halo again. **If the halos add up to more than about 150 of the output's rows, use taller strips,** or they can take over twice as long.

Planning takes about 0.2 ms for ten filters, 10 to 100 ms for a hundred, and half a second for 1,000. A refusal or a limit near the least can take several times that. Many long branches are worse still: refusing 400 such filters took 2 s, and 2,400 took 13 minutes. A graph that held 131,072 of the largest pictures at once would overflow the planner's totals.

## Working on the package
A change has to pass `stet prove --thorough`, and then `stet test --thorough --scripts`. NOTES.md has the rules that it has to keep.

| Where | What's there |
|-|-|
| tilechain.stet | This lists all that a user can import. |
| src/ | The code starts at plan.stet, which plans with planner.stet and runs with runner.stet. A module's own tests are beside it. |
| src/stream/, src/buffered/ | These are the two ways to make a tile. |
| Each proofs/ under src/ | These hold the lemmas. What's promised, and the terms that it's stated in, stay with the code. |
| proofs/found/ | Stet saves its slow proofs here. Commit them. |
| tests/ | These test crops and regions through the public calls, as tilechain.tests does the rest. |
| testing/ | This has the slow models and helpers that tests share, and two programs that test/built.sh runs. |
| test/ | `stet test --scripts` runs these scripts, which try optimized builds on real threads, and this page's examples. |
| slow/ | This script takes minutes, so run it by hand after changing the planner. |
| bench/, demo/ | These are the benchmarks and the demo. |
