// Goes through a product's past, one stretch of seconds at a time. Nothing about products is worked
// out in advance, so every figure comes straight from the components' histories.
import ./health { Condition }
import ./history
import ./seconds { end_of_time, Second }
import ./state { Definition, Product, State }
import ./status { Part, Plan, Status }

// Seconds that all count alike, from `from` up to but not including `to`.
pub data Stretch { from: Second, to: Second, status: Status, outage_began: Second? }

// Where a Part comes from. It has to be looked up again at the second `until`.
data Source { component: Text, plans: List<Plan>, until: Second }

pub type Replay {
  pub readonly second: Second,          // the first that hasn't been replayed
  condition: Condition = Condition {},  // the product's, just before that
  revision_ends: Second,
  needed: Int = 0,
  sources: List<Source> = [],
  parts: List<Part> = [],  // one for each source
}

// Returns a replay whose next stretch begins at `from`. An outage that's under way then keeps its
// true beginning, however long ago that was.
pub fn starting_at(state: State, product: Product, from: Second) -> Replay {
  require product.created() <= from < end_of_time
  claim result.second == from

  start = before_any_outage(state, product, from)
  var replay = Replay { second: start, revision_ends: start }
  while replay.second < from { _ = replay.next(state, product, limit: from) }
  replay
}

// Finds a second, no later than `from`, at which no earlier outage can still be open.
fn before_any_outage(state: State, product: Product, from: Second) -> Second {
  require product.created() <= from
  claim result <= from

  var distance = 0
  while from - distance > product.created() {
    if was_up(state, product, from - distance) { return from - distance }
    distance = distance * 2 + 60
  }

  product.created()
}

fn was_up(state: State, product: Product, second: Second) -> Bool {
  definition = product.revision_at(second).definition
  parts = definition.components.map(name => {
    Part { condition: history.condition_at(state, name, second), announced: none }
  })

  status.product_health(parts, definition.needed()) is :up
}

// Returns the next stretch, which ends at `limit` or before. The one after it may be just the same.
pub fn Replay.next(edit self, state: State, product: Product, limit: Second) -> Stretch {
  require @second < limit <= end_of_time

  // The stretches leave no gap, and never overlap.
  claim result.from == old @second and result.to == @second
  claim result.from < result.to <= limit

  from = @second
  if from >= @revision_ends {
    @follow(state, product.revision_at(from).definition)
    @revision_ends = product.next_revision(from)
  }

  var to = min(limit, @revision_ends)
  for index, edit source in @sources {
    if source.until <= from { @parts[index] = source.look_up(state, from) }
    to = min(to, source.until)
  }

  @condition = @condition.followed_by(status.product_health(@parts, @needed), from)
  @second = to
  Stretch {
    from,
    to,
    status: status.status(@parts, @needed, @condition),
    outage_began: @condition.outage_began,
  }
}

// Switches to another definition. An open outage stays open, so revising a product is no way to
// start afresh.
fn Replay.follow(edit self, state: State, definition: Definition) {
  @needed = definition.needed()
  @parts =
    List.filled(definition.components.size, Part { condition: Condition {}, announced: none })
  @sources = definition.components.map(component => {
    Source { component, plans: plans_from(state, component, @second), until: @second }
  })
}

fn plans_from(state: State, component: Str, from: Second) -> List<Plan> {
  state.windows.all_by(it => it.ending).under(component).after((component, from)).map(row => {
    window = row.value()
    Plan { announced: window.announced, starts: window.starts, ends: window.until() }
  })
}

fn Source.look_up(edit self, state: State, second: Second) -> Part {
  require second < end_of_time
  claim second < @until

  cover = status.cover(@plans, second)
  @until = min(cover.until, history.next_change(state, @component, second))
  Part { condition: history.condition_at(state, @component, second), announced: cover.announced }
}

// How many seconds had each status.
pub data Tally { up: Int = 0, down: Int = 0, maintenance: Int = 0, unknown: Int = 0 }
  where up >= 0, down >= 0, maintenance >= 0, unknown >= 0

pub fn Tally.add(edit self, stretch: Stretch) {
  require stretch.from < stretch.to

  length = stretch.to - stretch.from
  match stretch.status {
    :up => @up += length
    :down => @down += length
    :maintenance => @maintenance += length
    :unknown => @unknown += length
  }
}

pub fn tally(state: State, product: Product, from: Second, to: Second) -> Tally {
  require product.created() <= from <= to < end_of_time

  // Every second is counted once, however many components fail in it.
  claim result.up + result.down + result.maintenance + result.unknown == to - from

  var replay = starting_at(state, product, from), total = Tally {}
  while replay.second < to {
    invariant total.up + total.down + total.maintenance + total.unknown == replay.second - from

    total.add(replay.next(state, product, limit: to))
  }

  total
}
