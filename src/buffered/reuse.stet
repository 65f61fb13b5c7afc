// Decides which of a pass's steps share a tile buffer.
import ../step { Step, last_readers }

// No step's result is overwritten until all of its readers have run.
pub spec fn keeps_results(steps: [Step], buffers: [Size]) -> Bool {
  every reader, step in steps {
    every source in step.sources {
      if source.place is :step(writer) {
        every later in writer + 1..min(reader + 1, buffers.size) {
          buffers[later] != buffers[writer]
        }
      }
    }
  }
}

// Gives each step but the last a buffer, and frees that for another as soon as its last reader has
// run. Also returns how many buffers that takes.
pub fn buffers_for(steps: [Step]) -> (List<Size>, Size) {
  require steps.size > 0
  claim result.0.size == steps.size - 1 and every number in result.0 { number < result.1 }
  claim keeps_results(steps, result.0)

  last_reader = last_readers(steps)
  var buffers = List<Size>(), is_held = List<Bool>(), free = List<Size>(), count: Size = 0
  for at in 0..steps.size - 1 {
    invariant buffers.size == at and is_held.size == at and are_apart(buffers, is_held, free, count)
    invariant every writer in 0..at {
      if last_reader[writer] >= at { is_held[writer] }
    }

    number = free.pop() else count
    count = max(count, number + 1)
    buffers.push(number)
    is_held.push(true)

    // This comes after the step has its own buffer, since no filter can work in place.
    for source in steps[at].sources {
      if source.place is :step(writer) and last_reader[writer] == at and is_held[writer] {
        is_held[writer] = false
        free.push(buffers[writer])
      }
    }
  }

  (buffers, count)
}

// No buffer is held by two steps, or is both held and free, or is free twice.
spec fn are_apart(buffers: [Size], is_held: [Bool], free: [Size], count: Int) -> Bool {
  require is_held.size == buffers.size

  (every number in buffers { number < count })
    and (every number in free { number < count })
    and (every j in 0..free.size {
      every i in 0..j { free[i] != free[j] }
    })
    and (every j in 0..buffers.size {
      every i in 0..j {
        if is_held[i] { buffers[i] != buffers[j] }
      }
    })
    and every i in 0..buffers.size {
      if is_held[i] {
        every number in free { number != buffers[i] }
      }
    }
}
