import ./rectangle { Rectangle }
import ./scope { Scope }
import ./tiling { Method }
import /testing/giants { Giant }
import /testing/plans { only_pass }

// The estimate for making all of the graph in one pass, in milliseconds, apart from its scratch.
fn estimated_ms(giant: Giant, tiling: Tiling) -> F64 {
  scope = Scope(giant.graph, giant.output(), giant.output().shape)
  made = only_pass(giant.graph, giant.output())
  Band.of(made, scope.whole_needs[made.stage], tiling).time(0) / 1e6
}

test "a halo costs less where the picture's edges cut it short" {
  tiling = Tiling { width: 100, height: 100, threads: 1, method: each(Method.all) }
  times = [0, 5000, 9900].map(place => {
    var giant = Giant(10_000, 10_000, 3, [:blur(16.0), :box_blur(1000)])
    giant.nodes.push(giant.graph.crop(giant.output(), Rectangle(place, place, 100, 100)))
    estimated_ms(giant, tiling)
  })

  expect times[0] == times[2] and 2.0 * times[0] < times[1]
}

// By the clock, it's several times slower.
test "streaming small tiles is slow where a box blur is much wider than its picture" {
  giant = Giant(250, 200, 4, [:box_blur(1000)])
  buffered = Tiling { width: 16, height: 16, threads: 4 }
  streamed = Tiling { ..buffered, method: each(Method.streamed, Method.by_channel) }
  expect estimated_ms(giant, streamed) > 2.0 * estimated_ms(giant, buffered)
}
