// What each second of a product counts as, read straight from the saved data. This is the meaning
// that the reports are proved to have. Only claims use it, so it's slow and plain.
import ../health { outage_at, Health }
import ../history { saved_at }
import ../products { revision_in_force, Definition, Product, Terms }
import ../seconds { Second }
import ../state { State }
import ../status { came_in_time, is_failing, Part, Status }
import ../windows { Window }

// When one of a window's seconds was announced, which is later if a move of its end added it.
pub spec fn announced_for(window: Window, second: Int) -> Second {
  window.extensions.last_where(extension => extension.starts <= second)?.announced
    else window.announced
}

// A window that gave less than `notice` covers nothing, and a second that was added needs it too.
pub spec fn covers(window: Window, component: Str, notice: Int, second: Int) -> Bool {
  window.components.any(name => name == component)
    and window.announced + notice <= window.starts
    and announced_for(window, second) + notice <= second
    and window.starts <= second < (window.canceled else window.ends)
}

// A window whose end was never moved stands or falls as a whole, by its one announcement.
pub proof fn unmoved_window_is_whole(window: Window, component: Str, notice: Int, second: Int) {
  require window.extensions.is_empty()
  claim announced_for(window, second) == window.announced
  claim covers(window, component, notice, second)
    == (window.components.any(name => name == component)
      and window.announced + notice <= window.starts
      and window.starts <= second < (window.canceled else window.ends))
}

// When `second` was first announced, among the windows that cover a component then.
pub spec fn first_announced(state: State, component: Str, notice: Int, second: Int) -> Int? {
  opaque

  claim is_first_announced(state, component, notice, second, result)

  spec rows = state.windows.entries()
  prove every id: Text {
    if state.windows.row(id) is some(window) { rows.has((id, window)) }
  }

  first_among(rows, component, notice, second)
}

spec fn first_among(rows: [(Text, Window)], component: Str, notice: Int, second: Int) -> Second? {
  claim result is none or any (_, window) in rows {
    covers(window, component, notice, second) and result == announced_for(window, second)
  }

  claim every (_, window) in rows {
    if covers(window, component, notice, second) {
      result is some(first) and first <= announced_for(window, second)
    }
  }

  (_, window) = rows.last() else return none
  earlier = first_among(rows[..rows.size - 1], component, notice, second)
  if not covers(window, component, notice, second) { return earlier }
  min(announced_for(window, second), earlier else announced_for(window, second))
}

pub spec fn is_first_announced(
  state: State,
  component: Str,
  notice: Int,
  second: Int,
  announced: Int?,
) -> Bool {
  (announced is none or any id: Text {
    state.windows.row(id) is some(window)
      and covers(window, component, notice, second)
      and announced == announced_for(window, second)
  })
    and every id: Text {
      if state.windows.row(id) is some(window) and covers(window, component, notice, second) {
        announced is some(first) and first <= announced_for(window, second)
      }
    }
}

pub spec fn part_at(state: State, component: Str, notice: Int, second: Int) -> Part {
  opaque
  Part {
    condition: saved_at(state.history, component, second),
    announced: first_announced(state, component, notice, second),
  }
}

pub spec fn definition_at(product: Product, second: Int) -> Definition {
  opaque
  revision_in_force(product, second).description.definition
}

pub spec fn parts_at(state: State, product: Product, notice: Int, second: Int) -> List<Part> {
  opaque
  definition_at(product, second).components
    .map(component => part_at(state, component, notice, second))
}

pub spec fn needed_at(product: Product, second: Int) -> Int {
  definition = definition_at(product, second)
  match definition.needs {
    :all => definition.components.size
    :any => 1
    :at_least(count) => count
  }
}

pub spec fn health_at(state: State, product: Product, second: Int) -> Health {
  opaque
  (names, needed) = (definition_at(product, second).components, needed_at(product, second))
  up = names.count(name => saved_at(state.history, name, second).health is :up)
  maybe_up = names.count(name => saved_at(state.history, name, second).health is not :down)
  if up >= needed { :up } else if maybe_up < needed { :down } else { :unknown }
}

// The parts show the same health, whatever the notice.
pub proof fn parts_show_health(state: State, product: Product, notice: Int, second: Int) {
  spec parts = parts_at(state, product, notice, second)
  spec needed = needed_at(product, second)
  spec up = parts.count(part => part.condition.health is :up)
  spec maybe_up = parts.count(part => part.condition.health is not :down)
  claim health_at(state, product, second)
    == if up >= needed { :up } else if maybe_up < needed { :down } else { :unknown }

  components = definition_at(product, second).components
  prove parts.size == components.size and every i in 0..parts.size {
    parts[i].condition == saved_at(state.history, components[i], second)
  }
}

// The first second of the product's outage, if one is open.
pub spec fn began_at(state: State, product: Product, second: Int) -> Int? {
  decreases second - product.revisions[0].since + 1

  if second < product.revisions[0].since { return none }
  outage_at(began_at(state, product, second - 1), health_at(state, product, second), second)
}

pub spec fn terms_of(product: Product, month_start: Int) -> Terms {
  opaque
  revision_in_force(product, month_start).description.terms
}

// What a second is by the terms of the month that starts at `month_start`.
pub spec fn status_at(state: State, product: Product, month_start: Int, second: Int) -> Status {
  opaque
  if allowance_left(state, product, month_start, second) == 0 {
    probed_status_at(state, product, second)
  } else {
    unlimited_status_at(state, product, terms_of(product, month_start).notice, second)
  }
}

// What's left of the month's allowance as `second` begins, or none if there's no limit.
pub spec fn allowance_left(state: State, product: Product, month_start: Int, second: Int) -> Int? {
  decreases second - month_start
  claim (result is none) == (terms_of(product, month_start).allowance is none)
  claim if result is some(left) { left >= 0 }

  terms = terms_of(product, month_start)
  if second <= month_start { return terms.allowance }
  before = try allowance_left(state, product, month_start, second - 1)
  was_planned = unlimited_status_at(state, product, terms.notice, second - 1) is :maintenance
  if before > 0 and was_planned { before - 1 } else { before }
}

// What a second would be if maintenance had no allowance to run out of.
pub spec fn unlimited_status_at(
  state: State,
  product: Product,
  notice: Int,
  second: Int,
) -> Status {
  opaque
  (parts, began) = (parts_at(state, product, notice, second), began_at(state, product, second))
  spare = parts.size - needed_at(product, second)
  planned = parts.count(part => came_in_time(part, began, notice))
  unplanned =
    parts.count(part => part.condition.health is :down and not came_in_time(part, began, notice))
  if planned > spare and unplanned <= spare {
    failing = parts.count(part => is_failing(part, began, notice))
    return if failing > spare { :unknown } else { :maintenance }
  }

  probed_status_at(state, product, second)
}

// What a second would be if there were no windows.
pub spec fn probed_status_at(state: State, product: Product, second: Int) -> Status {
  match health_at(state, product, second) {
    :up => :up
    :down => :down
    :unknown => :unknown
  }
}

// How many of the seconds from `from` up to but not including `to` have this status.
pub spec fn seconds_with(
  state: State,
  product: Product,
  month_start: Int,
  status: Status,
  from: Int,
  to: Int,
) -> Int {
  range_list(from, to).count(second => status_at(state, product, month_start, second) == status)
}

// Seconds that all have one status add to its count, and to no other.
pub proof fn counts_run(
  state: State,
  product: Product,
  month_start: Int,
  status: Status,
  from: Int,
  middle: Int,
  to: Int,
) {
  require from <= middle <= to
  require every second in middle..to { status_at(state, product, month_start, second) == status }
  decreases to - middle
  claim every wanted: Status {
    seconds_with(state, product, month_start, wanted, from, to)
      == seconds_with(state, product, month_start, wanted, from, middle)
        + if wanted == status { to - middle } else { 0 }
  }

  if middle < to {
    counts_run(state, product, month_start, status, from, middle, to - 1)
  }
}

// Seconds that would all be maintenance spend the allowance until it's gone, and others spend none.
pub proof fn spends_run(
  state: State,
  product: Product,
  month_start: Int,
  status: Status,
  from: Int,
  to: Int,
) {
  spec notice = terms_of(product, month_start).notice

  require month_start <= from <= to
  require every second in from..to {
    unlimited_status_at(state, product, notice, second) == status
  }

  decreases to - from

  claim if allowance_left(state, product, month_start, from) is some(left) {
    allowance_left(state, product, month_start, to)
      == if status is :maintenance { max(left - (to - from), 0) } else { left }
  }

  if from < to {
    spends_run(state, product, month_start, status, from, to - 1)
  }
}

pub proof fn outage_lasts(state: State, product: Product, first: Int, last: Int) {
  require product.revisions[0].since <= first <= last
  require every second in first..=last {
    health_at(state, product, second) == health_at(state, product, first)
  }

  decreases last - first
  claim began_at(state, product, last) == began_at(state, product, first)

  if first < last { outage_lasts(state, product, first, last - 1) }
}

pub proof fn down_is_in_an_outage(state: State, product: Product, month_start: Int, second: Int) {
  require product.revisions[0].since <= second
  decreases second - product.revisions[0].since
  claim if began_at(state, product, second) is some(began) { began <= second }
  claim if status_at(state, product, month_start, second) is :down {
    began_at(state, product, second) is not none
  }

  if product.revisions[0].since < second {
    down_is_in_an_outage(state, product, month_start, second - 1)
  }
}

// Whether the probes showed as many of the product's components to be up as it needs.
pub spec fn was_seen_up(state: State, product: Product, second: Int) -> Bool {
  components = definition_at(product, second).components
  components.count(name => saved_at(state.history, name, second).health is :up)
    >= needed_at(product, second)
}

pub proof fn silence_is_never_up(
  state: State,
  product: Product,
  month_start: Int,
  from: Int,
  to: Int,
) {
  decreases to - from
  claim seconds_with(state, product, month_start, :up, from, to)
    <= range_list(from, to).count(second => was_seen_up(state, product, second))

  if from >= to { return }
  silence_is_never_up(state, product, month_start, from, to - 1)
  up_was_seen(state, product, month_start, to - 1)
}

proof fn up_was_seen(state: State, product: Product, month_start: Int, second: Int) {
  claim if status_at(state, product, month_start, second) is :up {
    was_seen_up(state, product, second)
  }
}

// A second that's down stays down if no window had announced it before the outage.
pub proof fn late_maintenance_excuses_nothing(
  state: State,
  product: Product,
  month_start: Int,
  second: Int,
  began: Int,
) {
  require health_at(state, product, second) is :down and began_at(state, product, second) == began
  require every id: Text {
    if state.windows.row(id) is some(window) and announced_for(window, second) < began {
      every name in definition_at(product, second).components {
        not covers(window, name, 0, second)
      }
    }
  }

  claim status_at(state, product, month_start, second) is :down

  notice = terms_of(product, month_start).notice
  prove every part in parts_at(state, product, notice, second) {
    not came_in_time(part, began, notice)
  }
}

// Each second of maintenance comes out of the allowance, and nothing else does.
pub proof fn maintenance_is_what_was_spent(
  state: State,
  product: Product,
  month_start: Int,
  to: Int,
) {
  require month_start <= to
  decreases to - month_start
  claim if revision_in_force(product, month_start).description.terms.allowance is some(total) {
    allowance_left(state, product, month_start, to)
      == total - seconds_with(state, product, month_start, :maintenance, month_start, to)
  }

  if month_start < to {
    maintenance_is_what_was_spent(state, product, month_start, to - 1)
  }
}

// Whether a window on this component is under way that was announced at least `notice` before its
// start. This second of it has to have been announced that far ahead too, and that long before any
// open outage of the component or the product.
spec fn had_notice(
  state: State,
  product: Product,
  component: Str,
  notice: Int,
  second: Int,
) -> Bool {
  any id: Text {
    state.windows.row(id) is some(window)
      and window.components.any(name => name == component)
      and window.starts <= second < (window.canceled else window.ends)
      and window.starts - window.announced >= notice
      and second - announced_for(window, second) >= notice
      and (saved_at(state.history, component, second).outage_began is not some(own)
        or own - announced_for(window, second) >= notice)
      and (began_at(state, product, second) is not some(began)
        or began - announced_for(window, second) >= notice)
  }
}

// A second is only maintenance if the work of which customers had the month's notice is enough, by
// itself, to leave the product too few components.
pub proof fn short_notice_excuses_nothing(
  state: State,
  product: Product,
  month_start: Int,
  second: Int,
) {
  spec notice = revision_in_force(product, month_start).description.terms.notice
  spec components = definition_at(product, second).components
  claim if status_at(state, product, month_start, second) is :maintenance {
    components.count(name => had_notice(state, product, name, notice, second))
      > components.size - needed_at(product, second)
  }

  (parts, began) = (parts_at(state, product, notice, second), began_at(state, product, second))
  prove parts.size == components.size and every i in 0..parts.size {
    if came_in_time(parts[i], began, notice) {
      had_notice(state, product, components[i], notice, second)
    }
  }

  prove parts.count(part => came_in_time(part, began, notice))
    <= components.count(name => had_notice(state, product, name, notice, second))
}
