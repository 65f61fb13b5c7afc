// How much scratch memory a pass takes. The planner counts by this, and a run is proved to keep to
// it.
import ./buffered/sizes { BufferSizes }
import ./pass { Pass }
import ./storage
import ./stream/flow
import ./tiling { Tiling }

pub fn thread_bytes(pass: Pass, tiling: Tiling) -> Int {
  if tiling.pipeline(pass) is some(pipeline) {
    return flow.scratch_bytes(pipeline, tiling.capacity(pass))
  }

  BufferSizes.of(pass, tiling).bytes()
}

// The stored stages and all of the threads' buffers fit in this many bytes during pass i.
pub spec fn fits(passes: [Pass], i: Size, tiling: Tiling, bytes: Int) -> Bool {
  i < passes.size
    and thread_bytes(passes[i], tiling) returns _
    and storage.kept_bytes(passes, i)
        + storage.stored_size(passes, i)
        + tiling.threads * thread_bytes(passes[i], tiling)
      <= bytes
}
