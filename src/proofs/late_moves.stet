// What it means for a move of a window's end to excuse nothing that it came too late for, and why
// none does. Only claims use this.
import ../products { Product }
import ../seconds { Second }
import ../state { State }
import ../status { came_in_time, is_failing }
import ../windows { Window }
import ./past
import ./timeline { announced_for, began_at, parts_at, unlimited_status_at }

// Whether news at `now` is too late for a second. It is if the product's outage had begun, or if
// the notice runs past that second or the outage's first.
spec fn is_too_late(state: State, product: Product, notice: Int, second: Int, now: Int) -> Bool {
  second < now + notice
    or (began_at(state, product, second) is some(began) and (began <= now or began < now + notice))
}

// Whether a change at `now` makes maintenance of no second that it's too late for. This leaves out
// the allowance, since a window that's made shorter leaves more of that for the others.
pub spec fn excuses_nothing_late(before: State, after: State, product: Product, now: Int) -> Bool {
  every notice: Size {
    every second: Second {
      if is_too_late(before, product, notice, second, now)
          and unlimited_status_at(after, product, notice, second) is :maintenance {
        unlimited_status_at(before, product, notice, second) is :maintenance
      }
    }
  }
}

// Whether each of a window's seconds is either as it was, or announced `now`.
spec fn adds_only_as_of(was: Window, window: Window, now: Int) -> Bool {
  was.canceled is none
    and window.canceled is none
    and window.components == was.components
    and window.announced == was.announced
    and window.starts == was.starts
    and every second in window.starts..window.ends {
      announced_for(window, second) == now
        or (second < was.ends and announced_for(window, second) == announced_for(was, second))
    }
}

spec fn only_moves_ends(before: State, after: State, now: Int) -> Bool {
  identical(after.history, before.history) and every id: Text {
    if after.windows.row(id) is some(window) {
      before.windows.row(id) is some(was) and (window == was or adds_only_as_of(was, window, now))
    }
  }
}

// The old end and the new are both still to come, so the window is the same through `now`.
pub proof fn move_is_fair(before: State, after: State, now: Int) {
  require past.is_kept(before, after, now + 1), only_moves_ends(before, after, now)
  claim every product: Product { past.counts_alike(before, after, product, now + 1) } by {
    past.kept_counts_alike(before, after, product, now + 1)
  }

  claim every product: Product { excuses_nothing_late(before, after, product, now) } by {
    added_time_is_too_late(before, after, product, now)
  }
}

proof fn added_time_is_too_late(before: State, after: State, product: Product, now: Int) {
  require only_moves_ends(before, after, now)
  claim excuses_nothing_late(before, after, product, now) by {
    prove every notice: Size {
      every second: Second {
        if is_too_late(before, product, notice, second, now)
            and unlimited_status_at(after, product, notice, second) is :maintenance {
          unlimited_status_at(before, product, notice, second) is :maintenance
        }
      }
    } by {
      was_maintenance(before, after, product, notice, second, now)
    }
  }
}

proof fn was_maintenance(
  before: State,
  after: State,
  product: Product,
  notice: Size,
  second: Second,
  now: Int,
) {
  require only_moves_ends(before, after, now)
  claim if is_too_late(before, product, notice, second, now)
      and unlimited_status_at(after, product, notice, second) is :maintenance {
    unlimited_status_at(before, product, notice, second) is :maintenance
  }

  if not is_too_late(before, product, notice, second, now) { return }
  same_outage(before, after, product, second)
  began = began_at(before, product, second)
  (were, parts) =
    (parts_at(before, product, notice, second), parts_at(after, product, notice, second))
  prove were.size == parts.size and every i in 0..parts.size {
    parts[i].condition == were[i].condition
      and if came_in_time(parts[i], began, notice) { came_in_time(were[i], began, notice) }
  }

  prove parts.count(part => came_in_time(part, began, notice))
    <= were.count(part => came_in_time(part, began, notice))
  prove were.count(part => is_failing(part, began, notice))
    <= parts.count(part => is_failing(part, began, notice))
}

proof fn same_outage(before: State, after: State, product: Product, second: Int) {
  require identical(after.history, before.history)
  decreases second - product.created() + 1
  claim began_at(after, product, second) == began_at(before, product, second)

  if product.created() <= second { same_outage(before, after, product, second - 1) }
}
