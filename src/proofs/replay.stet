// What a replay keeps true of the data that it has looked up.
part of replay

// Whether what it remembers is right for the seconds that it has yet to replay.
pub spec fn Replay.is_true_to(self, state: State, product: Product) -> Bool {
  @is_in_step(state, product)
    and @month_start <= @second
    and @notice == terms_of(product, @month_start).notice
    and @allowance_left == timeline.allowance_left(state, product, @month_start, @second)
}

// The same, but leaving out the month's terms.
spec fn Replay.is_in_step(self, state: State, product: Product) -> Bool {
  if @second < product.created() { return false }

  // It may start at a second that's up without knowing what came before.
  knows_outage = @condition.outage_began == began_at(state, product, @second - 1)
  if not knows_outage and health_at(state, product, @second) is not :up { return false }
  if @second >= @revision_ends { return true }

  definition = definition_at(product, @second)
  @is_following(state, definition)
    and every later in @second..@revision_ends { definition_at(product, later) == definition }
}

spec fn Replay.is_following(self, state: State, definition: Definition) -> Bool {
  @needed == definition.needed()
    and are_sources(state, definition, @notice, @sources, @parts, @second)
}

spec fn are_sources(
  state: State,
  definition: Definition,
  notice: Int,
  sources: [Source],
  parts: [Part],
  from: Int,
) -> Bool {
  sources.size == definition.components.size
    and parts.size == sources.size
    and every i in 0..sources.size {
      sources[i].component == definition.components[i]
        and is_source(state, notice, sources[i], parts[i], from)
    }
}

spec fn is_source(state: State, notice: Int, source: Source, part: Part, from: Int) -> Bool {
  opaque
  are_stretches(state, source.component, notice, from, source.stretches)
    and every later in from..source.until {
      part == part_at(state, source.component, notice, later)
    }
}

// Given a second's true parts and condition, `status` says what the timeline does.
proof fn parts_show_status(
  state: State,
  product: Product,
  notice: Size,
  second: Int,
  parts: [Part],
  needed: Int,
  condition: Condition,
) {
  require parts == parts_at(state, product, notice, second)
  require needed == timeline.needed_at(product, second), 1 <= needed <= parts.size
  require condition.health == health_at(state, product, second)
  require condition.outage_began == began_at(state, product, second)
  claim status.status(parts, needed, condition, notice)
    == unlimited_status_at(state, product, notice, second)
}

spec fn are_windows_from(state: State, from: Int, windows: [Window]) -> Bool {
  (every window in windows {
    any id: Text { state.windows.row(id) == window }
  })
    and every id: Text {
      if state.windows.row(id) is some(window) and window.until() > from { windows.has(window) }
    }
}

// Whether the window covers each of the stretch's seconds, and they were announced when the stretch
// says.
spec fn is_stretch_of(stretch: Stretch, window: Window, component: Str, notice: Int) -> Bool {
  every second in stretch.starts..stretch.ends {
    covers(window, component, notice, second) and stretch.announced == announced_for(window, second)
  }
}

// Whether each second that the window covers is in one of the stretches, with its true
// announcement.
spec fn has_stretches_of(
  stretches: [Stretch],
  window: Window,
  component: Str,
  notice: Int,
) -> Bool {
  every second: Int {
    if covers(window, component, notice, second) {
      any stretch in stretches {
        stretch.starts <= second < stretch.ends
          and stretch.announced == announced_for(window, second)
      }
    }
  }
}

// Whether these are all of a component's windows that matter from the second `from` on.
spec fn are_stretches(
  state: State,
  component: Str,
  notice: Int,
  from: Int,
  stretches: [Stretch],
) -> Bool {
  (every stretch in stretches {
    any id: Text {
      state.windows.row(id) is some(window) and is_stretch_of(stretch, window, component, notice)
    }
  })
    and every id: Text {
      if state.windows.row(id) is some(window) and window.until() > from {
        has_stretches_of(stretches, window, component, notice)
      }
    }
}
