// What it means for a change to leave the past alone, and why no second of it then counts
// differently. Only claims use this.
import ../catalog { Catalog }
import ../history { History }
import ../products { revision_in_force, Product, Revision }
import ../seconds { Second }
import ../state { State }
import ../status { Status }
import ../windows { Window }
import ./timeline {
  allowance_left, announced_for, began_at, part_at, parts_at, seconds_with, status_at, terms_of,
}

// Whether all that bears on the seconds before `cutoff` is the same in both states.
pub spec fn is_kept(before: State, after: State, cutoff: Int) -> Bool {
  keeps_history(before.history, after.history, cutoff)
    and (every id: Text {
      keeps_window(before.windows.row(id), after.windows.row(id), cutoff)
    })
    and every name: Text { keeps_revisions(before.catalog, after.catalog, name, cutoff) }
}

spec fn keeps_revisions(before: Catalog, after: Catalog, name: Str, cutoff: Int) -> Bool {
  (if before.has(name) { after.has(name) }) and every revision: Revision {
    if revision.since < cutoff {
      after.has_revision(name, revision) == before.has_revision(name, revision)
    }
  }
}

pub spec fn keeps_history(before: History, after: History, cutoff: Int) -> Bool {
  every name: Text {
    every at: Second {
      if at < cutoff { after.row((name, at)) == before.row((name, at)) }
    }
  }
}

spec fn keeps_window(before: Window?, after: Window?, cutoff: Int) -> Bool {
  match (before, after) {
    (none, none) => true
    (none, some(window)) => window.starts >= cutoff
    (some(_), none) => false
    (some(was), some(window)) => window.components == was.components
      and window.announced == was.announced
      and window.starts == was.starts
      and min(window.until(), cutoff) == min(was.until(), cutoff)
      and every second in was.starts..min(was.until(), cutoff) {
        announced_for(window, second) == announced_for(was, second)
      }
  }
}

pub spec fn keeps_product(before: Product, after: Product, cutoff: Int) -> Bool {
  after.created() == before.created() and every second in before.created()..cutoff {
    revision_in_force(after, second) == revision_in_force(before, second)
  }
}

// A product that's looked up in each state has the same past in both.
pub proof fn same_revisions(
  before: State,
  after: State,
  name: Text,
  was: Product,
  product: Product,
  cutoff: Int,
) {
  require is_kept(before, after, cutoff), was.created() < cutoff
  require before.catalog.has_product(name, was), after.catalog.has_product(name, product)
  claim keeps_product(was, product, cutoff)

  prove every revision: Revision {
    if revision.since < cutoff {
      product.revisions.has(revision) == was.revisions.has(revision)
    }
  }

  prove every second in was.created()..cutoff {
    revision_in_force(product, second) == revision_in_force(was, second)
  } by {
    products.newest_is_in_force(was, second)
    products.newest_is_in_force(product, second)
  }
}

// What each change keeps, any number of them keep.
pub proof fn is_kept_by_both(first: State, second: State, third: State, cutoff: Int, later: Int) {
  require is_kept(first, second, cutoff), is_kept(second, third, later), cutoff <= later
  claim is_kept(first, third, cutoff)
}

proof fn same_part(
  before: State,
  after: State,
  cutoff: Int,
  component: Str,
  notice: Int,
  second: Int,
) {
  require is_kept(before, after, cutoff), second < cutoff
  claim part_at(after, component, notice, second) == part_at(before, component, notice, second)

  history.same_rows_same_past(before.history, after.history, component, second)
}

proof fn same_status(
  before: State,
  after: State,
  was: Product,
  product: Product,
  cutoff: Int,
  month_start: Int,
  second: Int,
) {
  require is_kept(before, after, cutoff), keeps_product(was, product, cutoff)
  require terms_of(product, month_start) == terms_of(was, month_start)
  require was.created() <= month_start, was.created() <= second < cutoff
  decreases second - was.created()
  claim began_at(after, product, second) == began_at(before, was, second)
  claim allowance_left(after, product, month_start, second + 1)
    == allowance_left(before, was, month_start, second + 1)
  claim status_at(after, product, month_start, second)
    == status_at(before, was, month_start, second)

  if was.created() < second {
    same_status(before, after, was, product, cutoff, month_start, second - 1)
  }

  notice = terms_of(was, month_start).notice
  definition = timeline.definition_at(was, second)
  prove every name in definition.components {
    part_at(after, name, notice, second) == part_at(before, name, notice, second)
  } by {
    same_part(before, after, cutoff, name, notice, second)
  }

  prove parts_at(after, product, notice, second) == parts_at(before, was, notice, second)
  timeline.parts_show_health(before, was, notice, second)
  timeline.parts_show_health(after, product, notice, second)
}

// Whether each of a product's seconds before `cutoff` has the same status and outage in both
// states, by the terms of any month that has begun.
pub spec fn counts_alike(before: State, after: State, product: Product, cutoff: Int) -> Bool {
  every month_start in product.created()..cutoff {
    every second in product.created()..cutoff {
      status_at(after, product, month_start, second)
          == status_at(before, product, month_start, second)
        and began_at(after, product, second) == began_at(before, product, second)
    }
  }
}

pub proof fn kept_counts_alike(before: State, after: State, product: Product, cutoff: Int) {
  require is_kept(before, after, cutoff)
  claim counts_alike(before, after, product, cutoff)

  prove every month_start in product.created()..cutoff {
    every second in product.created()..cutoff {
      status_at(after, product, month_start, second)
          == status_at(before, product, month_start, second)
        and began_at(after, product, second) == began_at(before, product, second)
    }
  } by {
    same_status(before, after, product, product, cutoff, month_start, second)
  }
}

pub proof fn same_counts(
  before: State,
  after: State,
  was: Product,
  product: Product,
  cutoff: Int,
  month_start: Int,
  from: Int,
  to: Int,
) {
  require is_kept(before, after, cutoff), keeps_product(was, product, cutoff)
  require terms_of(product, month_start) == terms_of(was, month_start)
  require was.created() <= month_start <= from <= to <= cutoff
  decreases to - from
  claim every status: Status {
    seconds_with(after, product, month_start, status, from, to)
      == seconds_with(before, was, month_start, status, from, to)
  }

  if from == to { return }
  same_counts(before, after, was, product, cutoff, month_start, from, to - 1)
  same_status(before, after, was, product, cutoff, month_start, to - 1)
}
