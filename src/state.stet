// The stored data, and the rules that every change to it has to pass.
import error
import server/saved_state { Tx }
import server/store
import ./catalog { Catalog }
import ./health { Check, Policy }
import ./history { has_true_dates, History }
import ./keys { IssuedKey, KeyIndexes }
import ./products { Component }
import ./proofs/past
import ./saved_checks { is_index_complete, keeps_checks, LocationIndexes, SavedChecks }
import ./seconds { Second }
import ./windows { Window, WindowIndexes }

// How many seconds late a check may arrive. History that's older than this is final.
pub const max_delay = 900

pub type State {
  pub keys: store.Table<Text, IssuedKey, store.InMemory, KeyIndexes> = store.Table(),     // by id
  pub components: store.Table<Text, Component> = store.Table(),                           // by name
  pub windows: store.Table<Text, Window, store.InMemory, WindowIndexes> = store.Table(),  // by id

  // Each product's revisions.
  pub catalog: Catalog = Catalog.new(),

  // Whether each recent check passed, by component, location and date.
  pub checks: SavedChecks = store.Table(),

  // Finds a component's locations by the date of their last check, so that those that have gone
  // stale can be passed over. It has a copy of that check, and is built from `checks` at each
  // start.
  pub location_index: store.Table<(Text, Text), Check, store.Unsaved, LocationIndexes> =
    store.Table(),

  // Each change in a component's condition, by component and time.
  pub history: History = store.Table(),

  // The time has reached this second, whatever the clock says, since the newest check was made
  // then. It can't run ahead unless a probe's clock and ours both do.
  pub clock_floor: Second = 0,
}

pub State is store.Tables {
  catalog as store.flat
  clock_floor as "newest_check"
}

pub fn State.policy_of(self, component: Str) -> Policy {
  @components.get(component)?.policy else panic("checks of unknown components are refused")
}

// The time is at least this, even if the clock says `now` because it has been set back.
pub fn State.present(self, now: Second) -> Second { max(now, @clock_floor) }

// The seconds before this one are final. It goes by saved checks, since the clock can be set back.
pub fn State.settled(self) -> Second { @clock_floor - max_delay }

// Refuses a change that would be dated `now`, and so reach into a past that's already known.
pub fn State.check_clock(self, now: Second) {
  if now < @clock_floor {
    fail error.conflict("The server's clock is behind the newest check.", code: "clock_behind")
  }
}

pub const database = saved_state.Database<State>.new()

pub State is saved_state.Stored {
  // A key may be revoked while a request that used it is still running.
  fn check_caller(self, user: saved_state.AppUser, _now: Moment) {
    if user.key_hash is not none and not @keys.has(user.id) {
      fail error.new(401, code: "key_revoked")
    }
  }

  fn rules(before: State, after: State, edit tx: Tx) {
    // A new table won't compile until it's listed here. Give it a rule, or write `name: _`.
    State {
      keys: _,
      components,
      catalog,
      windows,
      checks: _,
      location_index: _,
      history,
      clock_floor,
    } = after

    now = tx.now.seconds()
    present = after.present(now)

    tx.guard_rule("the newest check never gets older", clock_floor >= before.clock_floor)

    // A late check is judged by the component's settings, so new ones would reach into the past.
    are_components_fixed = components.all_old_rows(before.components, _ => false)
    kept_components = tx.keeps_rule("a component is never changed or removed", are_components_fixed)
    proved require kept_components

    kept_products = tx.keeps_rule(
      "a product is never removed, and its past is never revised",
      catalog.only_changed_from(before.catalog, present),
    )
    proved require kept_products

    are_windows_honest = windows.all_changes(before.windows, (_, old_window, new_window) => {
      window = new_window else return false
      if now < present { return false }
      was = old_window else return window.announced == now and window.extensions.is_empty()
      if was.canceled is not none or was.ends <= now { return false }
      window == Window { ..was, canceled: now }
        or (max(now, was.starts) < window.ends and window == was.with_end(window.ends, now))
    })

    kept_windows = tx.keeps_rule(
      "maintenance is only announced, moved or canceled as of now",
      are_windows_honest,
    )
    proved require kept_windows

    is_history_final =
      history.all_changes(before.history, ((_, at), _, _) => at >= present - max_delay)
    tx.guard_rule("history is final once it's too late for checks", is_history_final)

    // These are proved of every route, and never run.
    if not tx.skips_proof {
      proved require if has_true_dates(before.history) { has_true_dates(history) }
      proved require if is_index_complete(before) { is_index_complete(after) }
      proved require keeps_checks(before, after)
      proved require past.is_kept(before, after, max(now, before.clock_floor) - max_delay)
    }
  }
}
