// Runs a whole chain of image filters tile by tile across threads, within a limit on scratch
// memory. The pixels are those of running each filter over the whole picture in turn.
//
//     var graph = Graph.new()
//     photo = graph.input(8000, 6000, 3)
//     small = graph.sharpen(graph.shrink(photo, 2), sigma: 1.0, percent: 80)
//     plan = Plan(graph, small, scratch_limit: 16 << 20, threads: 4)
//     pixels = plan.run([samples[..]])

pub module

import ./src/geometry
import ./src/graph
import ./src/plan
import ./src/problem
import ./src/rectangle

pub type Graph = graph.Graph
pub type Node = graph.Node
pub type Plan = plan.Plan
pub type Rectangle = rectangle.Rectangle
pub type Part = rectangle.Part
pub type Shape = geometry.Shape
pub type Side = geometry.Side
pub type Channels = geometry.Channels

pub type Problem = problem.Problem
pub type Setting = problem.Setting
pub type Shortage = problem.Shortage
pub type WrongSize = problem.WrongSize
