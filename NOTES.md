# Notes

## Open questions about the spec
- **What is a pixel?** The spec says only "integer". Here it's 1 to 4 channels of 8 bits each.
- **Which filters, exactly?** The spec names kinds and gives no arithmetic. README.md defines a Gaussian blur, a box blur, an unsharp mask, a shrink by a whole factor and a weighted blend.
- **What counts as scratch memory?** Here it's every buffer that a run makes: each thread's tile buffers or rings of rows, its line buffers, its filters' running sums and its table of their progress, and the stages that are stored whole. The caller's inputs and output don't count, and nor do the plan, the lists' headers or the threads' stacks. Nor does what the allocator rounds up or keeps, which came to 3 MB on a plan of 50 MB. If the limit is meant for the process's memory, a plan would have to leave a margin.
- **How large can a graph be?** There's no limit here. Planning takes seconds from about 1,000 filters, and can take minutes beyond that. With more than 13 filters and many branches, or more than 100, it may also refuse a limit that some plan would fit. The alternatives are a cap on the filters, or a search that gives up sooner and refuses more.
- **Should `threads` be cut to the machine's cores?** Here it isn't, so a plan is the same on any machine. But one for far more threads than there are cores is several times slower, and takes more of the limit.

## Rules that must always hold
1. Every pixel is what I'd get by running each filter over the whole picture in turn, whatever the tile size, the thread count or the stages that were stored.
2. No seams: a tile's halo has every pixel that its filters read.
3. A plan never needs more scratch memory than I allowed, and a run never holds more than its plan says.
4. A chain that can't be fitted is refused before any work starts, and I'm told a limit that is enough. No smaller one gets a plan.
5. A bad size, setting or input is refused with a reason, and changes nothing.
6. Scratch buffers are reused: working on a tile allocates nothing.
7. Once I have a plan, running it never stops partway.

## Other rules
- Stages that the output doesn't depend on are never made, but all of the graph's inputs still have to be passed.
- The planner chooses the order of the stages, to keep few buffers alive. The least limit is the least for that order, with each pass made by the method that needs the least memory.
- A stage is stored only if that's clearly faster or the chain needs it to fit, so a generous limit may go unused.
- A fixed tile is cut to the picture and to a thread's band of rows. It applies to every pass, in the pixels of the picture that the pass makes.
- A pass whose rings of rows could take more than 2^54 bytes is buffered, and not streamed.
- A picture never gets more threads than it has rows.
- If the output is an input, a run copies it and takes no scratch.
- A negative limit fits nothing.
- A node from another graph is refused, unless both graphs were built alike up to that node. They're compared by a 64-bit hash.
