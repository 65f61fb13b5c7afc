# Notes

## Open questions about the spec
None.

## Rules that must always hold
1. Every pixel, of the whole output or of a region, is what I'd get by running each filter over the whole picture in turn, whatever the tiles, the threads, the stored stages or the parts that I pass. Nothing outside the needed rectangles affects it.
2. No seams: a tile's halo has every pixel that its filters read.
3. A crop changes no sample: its pixel at (x, y) is its source's at (left + x, top + y).
4. A plan never needs more scratch memory than I allowed, and a run never holds more than its plan says, wherever its region is.
5. Scratch buffers are reused: working on a tile allocates nothing.
6. A chain that can't be fitted is refused before any work starts, and I'm told a limit that is enough. No smaller one gets a plan.
7. A bad size, setting or input is refused with a reason, and changes nothing.
8. A run that's accepted never stops partway.
9. A run makes and stores each stage only as far as it needs it. The time for a region, or for small crops in a limit that has room for them and their halos, depends on those and not on the rest of the picture. The exception is distant crops of a filtered picture that's blended with itself at another scale or a distant place. They can need much of that picture, unless I give each side of the blend its own filters.
10. Allowing more memory doesn't make a job much slower: at most twice as long as in any smaller limit, plus 20 ms. README.md says where that stops.

## Other rules
- `Plan` checks its threads, its tile, its largest region, its node and then its limit, and gives the first refusal that applies.
- A negative limit fits nothing.
- A whole run on a plan for less is refused for that, before its inputs are looked at.
- A region with a negative width or height is empty. A part with one isn't inside its input.
- If the output is an input, a run copies it, or the region of it, and takes no scratch.
- The planner chooses the order of the stages, to keep few buffers alive. The least limit is the least for that order, with each pass made by the method that needs the least memory.
- A stage is stored only if that's estimated to be faster or the chain needs it to fit, so a generous limit may go unused.
- A fixed tile is cut to what the region needs of the picture, and to a thread's band of rows. It applies to every pass, in the pixels of the picture that the pass makes.
- A pass never gets more threads than it has rows to make.
- A pass whose rings of rows could take more than 2^54 bytes is buffered, and not streamed.
