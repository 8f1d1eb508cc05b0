// Why a month's figures never change once they're final.
part of months

// Figures that are final are the same whenever they're shown again, whatever the clock says then.
// `State.rules` holds every change to what this requires.
pub proof fn final_figures_stay(
  before: State,
  after: State,
  name: Text,
  was: Product,
  product: Product,
  month: time.YearMonth,
  now: Second,
  later: Second,
) {
  spec settled = before.clock_floor - max_delay

  require before.clock_floor <= after.clock_floor, past.is_kept(before, after, settled)
  require before.catalog.has_product(name, was)

  claim after.catalog.has(name)
  claim if after.catalog.has_product(name, product) {
    if month_figures(before, was, month, now) returns shown {
      if shown.is_final {
        if month_figures(after, product, month, later) returns again { again == shown }
      }
    }
  }

  if not after.catalog.has_product(name, product) { return }
  if period_of(before, was, month, now) returns period {
    if period.end <= settled {
      past.same_revisions(before, after, name, was, product, settled)
      past.same_counts(before, after, was, product, settled, period.from, period.from, period.to)
    }
  }
}
