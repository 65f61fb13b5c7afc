// Why no region needs more of a stage than its spread allows.
part of scope

spec fn differ_in_largest(after: [Stage], before: [Stage]) -> Bool {
  after.size == before.size and every index, stage in after {
    stage.is_like(before[index])
      and stage.largest.channels == stage.shape.channels
      and stage.sources == before[index].sources
  }
}

proof fn narrowing_keeps_the_graph(
  after: [Stage],
  before: [Stage],
  spreads: [Spread],
  inputs: [Shape],
) {
  require differ_in_largest(after, before), is_well_formed(before), are_all_read(before)
  require are_spreads(spreads, before), takes_inputs(before, inputs)
  claim is_well_formed(after) and are_all_read(after)
  claim are_spreads(spreads, after) and takes_inputs(after, inputs)
}

spec fn Spread.bounds_span(self, axis: Axis, span: Span, need: Span) -> Bool {
  @reach.halo == max_side
    or (need.start >= span.start * @reach.scale + @reach.shift.along(axis).least - @reach.halo
      and need.end <= span.end * @most_scale + @reach.shift.along(axis).most + @reach.halo)
}

spec fn Spread.bounds(self, region: Patch, need: Patch) -> Bool {
  @bounds_span(:across, region.columns, need.columns)
    and @bounds_span(:down, region.rows, need.rows)
}

proof fn bound_passes_on(
  own: Spread,
  footprint: Reach,
  source: Spread,
  axis: Axis,
  span: Span,
  need: Span,
  side: Side,
) {
  require span.size() > 0, need.start * footprint.scale + footprint.shift.along(axis).most < side
  require own.bounds_span(axis, span, need), source.includes(own.through(footprint))
  claim source.bounds_span(axis, span, footprint.span(axis, need, side))

  prove own.through(footprint).bounds_span(axis, span, footprint.span(axis, need, side))
}

proof fn reading_is_bounded(
  stages: [Stage],
  spreads: [Spread],
  region: Patch,
  reader: Int,
  need: Patch,
  index: Int,
) {
  require is_well_formed(stages), are_spreads(spreads, stages), 0 <= index < reader < stages.size
  require stages[reader].reads(index), region.columns.size() > 0, region.rows.size() > 0
  require need.is_part_of(stages[reader].shape), spreads[reader].bounds(region, need)
  claim spreads[index].bounds(region, read_by(stages[reader], need, stages[index]))

  spec shape = stages[index].shape
  if stages[reader].origin is :filtered(filter) {
    bound_passes_on(
      spreads[reader],
      filter.footprint(),
      spreads[index],
      :across,
      region.columns,
      need.columns,
      shape.width,
    )
    bound_passes_on(
      spreads[reader],
      filter.footprint(),
      spreads[index],
      :down,
      region.rows,
      need.rows,
      shape.height,
    )
  }
}

// Each edge of a need comes from a reader, whose own need is already known to be bounded.
proof fn needs_are_bounded(stages: [Stage], spreads: [Spread], needed: [Patch], first: Int) {
  require is_well_formed(stages), are_spreads(spreads, stages), 0 <= first < stages.size
  require are_enough(needed, stages), are_least(needed, stages)
  decreases stages.size - first

  spec region = needed[stages.size - 1]
  claim every index in first..stages.size { spreads[index].bounds(region, needed[index]) }

  if first < stages.size - 1 {
    needs_are_bounded(stages, spreads, needed, first + 1)
    prove every reader in first + 1..stages.size {
      if stages[reader].reads(first) {
        spreads[first].bounds(region, read_by(stages[reader], needed[reader], stages[first]))
      }
    } by {
      reading_is_bounded(stages, spreads, region, reader, needed[reader], first)
    }

    prove every edge in 0..4 {
      spreads[first].bounds_edge(region, edge, edge_of(needed[first], edge))
    }
  }
}

// Less of the output needs no more of any stage.
proof fn needs_are_nested(stages: [Stage], most: [Patch], needed: [Patch], first: Int) {
  require is_well_formed(stages), 0 <= first < stages.size
  require are_enough(most, stages), are_least(needed, stages)
  require most[stages.size - 1].covers(needed[stages.size - 1])
  decreases stages.size - first
  claim every index in first..stages.size { most[index].covers(needed[index]) }

  if first < stages.size - 1 {
    needs_are_nested(stages, most, needed, first + 1)
    prove every reader in first + 1..stages.size {
      if stages[reader].reads(first) {
        most[first].covers(read_by(stages[reader], needed[reader], stages[first]))
      }
    } by {
      if stages[reader].origin is :filtered(filter) {
        geometry.more_needs_more(
          filter.footprint(),
          most[reader],
          needed[reader],
          stages[first].shape,
        )
      }
    }

    prove every edge in 0..4 {
      if edge == 0 or edge == 2 {
        edge_of(needed[first], edge) >= edge_of(most[first], edge)
      } else {
        edge_of(needed[first], edge) <= edge_of(most[first], edge)
      }
    }
  }
}

spec fn Spread.bounds_edge(self, region: Patch, edge: Int, position: Int) -> Bool {
  shift = if edge == 0 or edge == 1 { @reach.shift.across } else { @reach.shift.down }
  @reach.halo == max_side
    or if edge == 0 or edge == 2 {
      position >= edge_of(region, edge) * @reach.scale + shift.least - @reach.halo
    } else {
      position <= edge_of(region, edge) * @most_scale + shift.most + @reach.halo
    }
}

proof fn bounded_need_fits(
  spread: Spread,
  region: Patch,
  need: Patch,
  largest: Shape,
  output: Shape,
  shape: Shape,
) {
  require region.is_part_of(output), region.fits_in(largest)
  require need.fits_in(shape), spread.bounds(region, need)
  claim need.fits_in(spread.largest(largest, output, shape))
}
