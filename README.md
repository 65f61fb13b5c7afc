# tilechain
Runs a whole chain of image filters tile by tile across threads, within a limit on scratch memory.
