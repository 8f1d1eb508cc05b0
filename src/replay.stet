// Goes through a product's past, one run of seconds at a time. Nothing about products is worked
// out in advance, so every figure comes straight from the components' histories.
part proofs/replay

import ./health { Condition }
import ./history
import ./products { Definition, Product }
import ./proofs/timeline {
  announced_for, began_at, covers, definition_at, health_at, part_at, parts_at, seconds_with,
  status_at, terms_of, unlimited_status_at,
}
import ./seconds { end_of_time, Second }
import ./state { State }
import ./status { Part, Status }
import ./windows { Stretch, Window }

// Seconds that all count alike, from `from` up to but not including `to`.
pub data Run { from: Second, to: Second, status: Status, outage_began: Second? }

// Where a Part comes from. It has to be looked up again at the second `until`.
data Source { component: Text, stretches: List<Stretch>, until: Second }

pub type Replay {
  pub readonly second: Second,          // the first that hasn't been replayed
  condition: Condition = Condition {},  // the product's, just before that
  pub readonly month_start: Second,     // of the month whose terms it counts by
  notice: Size,
  allowance_left: Size?,  // none if there's no limit
  revision_ends: Second,
  needed: Int = 0,
  sources: List<Source> = [],
  parts: List<Part> = [],  // one for each source
}

// Returns a replay whose next run begins at `from`. An outage that's under way then keeps its
// true beginning, however long ago that was. It can follow an outage past the end of the month, but
// the statuses there go by the wrong terms.
pub fn starting_at(state: State, product: Product, month_start: Second, from: Second) -> Replay {
  require product.created() <= month_start <= from < end_of_time
  claim result.second == from
    and result.month_start == month_start
    and result.is_true_to(state, product)

  // Only a month with an allowance has to be replayed from its start, to see what's left of that.
  terms = product.terms(month_start)
  spends_from = if terms.allowance is none { from } else { month_start }
  start = before_any_outage(state, product, spends_from)
  var replay = Replay {
    second: start,
    month_start,
    notice: terms.notice,
    allowance_left: terms.allowance,
    revision_ends: start,
  }

  while replay.second < spends_from {
    _ = replay.advance(state, product, limit: spends_from, max_maintenance: none)
  }

  while replay.second < from { _ = replay.next(state, product, limit: from) }
  replay
}

// Finds a second, no later than `from`, at which no earlier outage can still be open.
fn before_any_outage(state: State, product: Product, from: Second) -> Second {
  require product.created() <= from
  claim product.created() <= result <= from
  claim result == product.created() or health_at(state, product, result) is :up

  var distance = 0
  while from - distance > product.created() {
    if was_up(state, product, from - distance) { return from - distance }
    distance = distance * 2 + 60
  }

  product.created()
}

fn was_up(state: State, product: Product, second: Second) -> Bool {
  claim result == (health_at(state, product, second) is :up)

  definition = product.revision_at(second).description.definition
  parts = definition.components.map(name => {
    Part { condition: history.condition_at(state, name, second), announced: none }
  })

  proof timeline.parts_show_health(state, product, 0, second)
  spec all = parts_at(state, product, 0, second)
  prove all.size == parts.size
    and every i in 0..parts.size { all[i].condition == parts[i].condition }
  status.product_health(parts, definition.needed()) is :up
}

// Returns the next run, which ends at `limit` or before. The one after it may be just the same.
pub fn Replay.next(edit self, state: State, product: Product, limit: Second) -> Run {
  require @second < limit <= end_of_time
  proved require @is_true_to(state, product)
  claim @is_true_to(state, product) and @month_start == old @month_start
  claim every second in result.from..result.to {
    result.status == status_at(state, product, @month_start, second)
      and result.outage_began == began_at(state, product, second)
  }

  // The runs leave no gap, and never overlap.
  claim result.from == old @second and result.to == @second
  claim result.from < result.to <= limit

  is_used_up = @allowance_left == 0
  var run = @advance(state, product, limit, if is_used_up { none } else { @allowance_left })
  proof timeline.spends_run(state, product, @month_start, run.status, run.from, run.to)
  prove every second in run.from..run.to {
    (timeline.allowance_left(state, product, @month_start, second) == 0) == is_used_up
  } by {
    timeline.spends_run(state, product, @month_start, run.status, run.from, second)
  }

  if is_used_up {
    run.status = status.by_probes(@condition.health)
  } else if run.status is :maintenance and @allowance_left is some(left) {
    @allowance_left = left - (run.to - run.from)
  }

  run
}

// Like `next`, but ignores the allowance. A run of maintenance is cut off after
// `max_maintenance` seconds.
fn Replay.advance(
  edit self,
  state: State,
  product: Product,
  limit: Second,
  max_maintenance: Size?,
) -> Run {
  require @second < limit <= end_of_time, max_maintenance != 0
  proved require @is_in_step(state, product)
  claim @is_in_step(state, product)
  claim every second in result.from..result.to {
    result.status == unlimited_status_at(state, product, @notice, second)
      and result.outage_began == began_at(state, product, second)
      and @condition.health == health_at(state, product, second)
  }

  claim result.from == old @second and result.to == @second
  claim result.from < result.to <= limit
  claim if result.status is :maintenance and max_maintenance is some(most) {
    result.to - result.from <= most
  }

  from = @second
  if from >= @revision_ends {
    @follow(state, product.revision_at(from).description.definition)
    @revision_ends = product.next_revision(from)
  }

  next_change = @refresh(state, proof_only(definition_at(product, from)))
  to = min(limit, min(@revision_ends, next_change))
  prove every second in from..to { parts_at(state, product, @notice, second) == @parts } by {
    prove definition_at(product, second) == definition_at(product, from)
  }

  @condition = @condition.followed_by(status.product_health(@parts, @needed), from)
  prove every second in from..to { health_at(state, product, second) == @condition.health } by {
    timeline.parts_show_health(state, product, @notice, second)
  }

  // While the health stays the same, no outage begins or ends.
  prove every second in from..to {
    began_at(state, product, second) == @condition.outage_began
  } by {
    timeline.outage_lasts(state, product, from, second)
  }

  counts_as = status.status(@parts, @needed, @condition, @notice)
  prove every second in from..to {
    unlimited_status_at(state, product, @notice, second) == counts_as
  } by {
    parts_show_status(state, product, @notice, second, @parts, @needed, @condition)
  }

  end = if counts_as is :maintenance and max_maintenance is some(most) {
    min(to, from + most)
  } else {
    to
  }

  prove every i in 0..@sources.size { is_source(state, @notice, @sources[i], @parts[i], end) }

  @second = end
  Run { from, to: end, status: counts_as, outage_began: @condition.outage_began }
}

// Looks up the parts that are out of date, and returns when the next one will be.
fn Replay.refresh(edit self, state: State, definition: ProofOnly<Definition>) -> Second {
  require @second < end_of_time
  proved require @is_following(state, definition)
  claim @is_following(state, definition)
  claim @second < result and every source in @sources { result <= source.until }
  claim @second == old @second
    and @condition == old @condition
    and @revision_ends == old @revision_ends

  var until = end_of_time
  for index, edit source in @sources {
    if source.until <= @second {
      @parts[index] = source.look_up(state, proof_only(@notice), @second)
    }

    until = min(until, source.until)
  }

  until
}

// Switches to another definition. An open outage stays open, so revising a product is no way to
// start afresh.
fn Replay.follow(edit self, state: State, definition: Definition) {
  claim @is_following(state, definition)
  claim @second == old @second and @condition == old @condition

  @needed = definition.needed()
  @parts =
    List.filled(definition.components.size, Part { condition: Condition {}, announced: none })
  windows = windows_from(state, @second)
  @sources = definition.components.map(component => {
    Source { component, stretches: stretches_for(windows, component, @notice), until: @second }
  })
}

// The windows that aren't over by the second `from`.
fn windows_from(state: State, from: Second) -> List<Window> {
  claim are_windows_from(state, from, result)

  state.windows.all_by(it => it.ending).after(from).values()
}

// Leaves out the time that had too little notice, so that it can't hide a window that gave enough.
fn stretches_for(windows: [Window], component: Str, notice: Size) -> List<Stretch> {
  claim every stretch in result {
    any window in windows { is_stretch_of(stretch, window, component, notice) }
  }

  claim every window in windows { has_stretches_of(result, window, component, notice) }

  windows.flat_map(window => stretches_of(window, component, notice))
}

// The stretches of a window that cover a component, each from when its own notice has passed.
fn stretches_of(window: Window, component: Str, notice: Size) -> List<Stretch> {
  claim every stretch in result { is_stretch_of(stretch, window, component, notice) }
  claim has_stretches_of(result, window, component, notice)

  if not window.components.any(name => name == component) { return [] }
  if not window.gave_notice(notice) { return [] }

  var stretches = window.stretches(window.until())
  for edit stretch in stretches {
    stretch.starts = max(max(window.starts, stretch.starts), stretch.announced + notice)
  }

  stretches
}

fn Source.look_up(edit self, state: State, notice: ProofOnly<Int>, second: Second) -> Part {
  require second < end_of_time
  proved require are_stretches(state, @component, notice, second, @stretches)
  claim second < @until
  claim @component == old @component and @stretches == old @stretches
  claim every later in second..@until { result == part_at(state, @component, notice, later) }

  cover = status.cover(@stretches, second)
  @until = min(cover.until, history.next_change(state, @component, second))
  Part { condition: history.condition_at(state, @component, second), announced: cover.announced }
}

// How many seconds had each status.
pub data Tally { up: Int = 0, down: Int = 0, maintenance: Int = 0, unknown: Int = 0 }
  where up >= 0, down >= 0, maintenance >= 0, unknown >= 0

pub fn Tally.add(edit self, run: Run) {
  require run.from < run.to

  length = run.to - run.from
  match run.status {
    :up => @up += length
    :down => @down += length
    :maintenance => @maintenance += length
    :unknown => @unknown += length
  }
}

pub fn tally(state: State, product: Product, month_start: Second, to: Second) -> Tally {
  require product.created() <= month_start <= to < end_of_time

  claim result.counts(state, product, month_start, month_start, to)

  // Every second is counted once, however many components fail in it.
  claim result.up + result.down + result.maintenance + result.unknown == to - month_start

  var replay = starting_at(state, product, month_start, from: month_start), total = Tally {}
  while replay.second < to {
    // The seconds that have been replayed are the ones that have been counted.
    invariant total.counts(state, product, month_start, month_start, replay.second)

    run = replay.next(state, product, limit: to)
    proof timeline.counts_run(
      state, product, month_start, run.status, month_start, run.from, run.to,
    )
    total.add(run)
  }

  total
}

// Only claims use the rest of this file.

// Whether each second from `from` up to but not including `to` is counted as what it was.
pub spec fn Tally.counts(
  self,
  state: State,
  product: Product,
  month_start: Int,
  from: Int,
  to: Int,
) -> Bool {
  @up == seconds_with(state, product, month_start, :up, from, to)
    and @down == seconds_with(state, product, month_start, :down, from, to)
    and @maintenance == seconds_with(state, product, month_start, :maintenance, from, to)
    and @unknown == seconds_with(state, product, month_start, :unknown, from, to)
}
