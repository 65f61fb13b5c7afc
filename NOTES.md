# Notes

## Open questions about the spec
None.

## Rules that must always hold
1. Every pixel is what I'd get by running each filter over the whole picture in turn, whatever the tile size, the thread count or the stages that were stored.
2. No seams: a tile's halo has every pixel that its filters read.
3. A plan never needs more scratch memory than I allowed, and a run never holds more than its plan says, wherever its region is.
4. A chain that can't be fitted is refused before any work starts, and I'm told a limit that is enough. No smaller one gets a plan.
5. A bad size, setting or input is refused with a reason, and changes nothing.
6. Scratch buffers are reused: working on a tile allocates nothing.
7. A run that's accepted never stops partway, whether it's of the whole output or of a region.
8. Every pixel of a region is that pixel of the whole output, whatever the parts, the tiles, the threads or the stored stages. Nothing outside the needed rectangles affects it.
9. A region's time depends on the region and its halo, and not on the rest of the picture. A stored stage is kept only as far as the region needs it.
10. A crop changes no sample: its pixel at (x, y) is its source's at (left + x, top + y).
11. Allowing more memory doesn't make a job much slower: at most twice as long as in any smaller limit, plus 20 ms. README.md says where that stops.
12. The time for small crops depends on them and their halos, and not on the rest of the picture, in any limit that has room for those.

## Other rules
- Scratch is each thread's tile buffers or rings of rows, its line buffers, its filters' running sums and its table of their progress, and the stored stages. A region's list of each stage's rectangle doesn't count, any more than the lists' headers do.
- A region with a negative width or height is empty. A part with one isn't inside its input.
- A largest region below 1 is refused after the threads and the tile are checked, and before the node and the limit.
- A whole run on a plan for less is refused for that, before its inputs are looked at.
- Stages that the output doesn't depend on are never made, but all of the graph's inputs still have to be passed.
- The planner chooses the order of the stages, to keep few buffers alive. The least limit is the least for that order, with each pass made by the method that needs the least memory.
- A stage is stored only if that's estimated to be faster or the chain needs it to fit, so a generous limit may go unused.
- A fixed tile is cut to what the region needs of the picture, and to a thread's band of rows. It applies to every pass, in the pixels of the picture that the pass makes.
- A pass whose rings of rows could take more than 2^54 bytes is buffered, and not streamed.
- A pass never gets more threads than it has rows to make.
- If the output is an input, a run copies it, or the region of it, and takes no scratch.
- A whole run makes and stores a stage only as far as the output needs it, which a crop can make less than all of it.
- A run keeps nothing from one strip for the next. Strips of 1,024 rows take at most twice a whole run's time only for halos up to the size that README.md gives.
- A negative limit fits nothing.
- Whether two graphs were built alike up to a node is told by a 64-bit hash.
