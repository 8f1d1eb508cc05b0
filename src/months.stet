// Works out a product's figures for a month.
part proofs/months

import error
import json { Json }
import time
import ./products { revision_in_force, Percent, Product, Target }
import ./proofs/past
import ./proofs/timeline
import ./replay { Tally }
import ./seconds { month_bounds, month_of, timestamp, Second }
import ./state { max_delay, State }
import ./uptime { Budget }

// The part of a month since a product was created runs from `from` to `end`, and the seconds before
// `to` have passed.
pub data Period { month: time.YearMonth, from: Second, to: Second, end: Second }
  where from <= to <= end

// With no month, it's the current one.
pub fn period_of(state: State, product: Product, wanted: time.YearMonth?, now: Second) -> Period {
  month = wanted else month_of(now)
  (start, end) = month_bounds(month)
  (from, present) = (max(start, product.created()), state.present(now))
  if from >= end or from > present { fail error.not_found("There are no figures for that month.") }
  Period { month, from, to: min(end, present), end }
}

pub data Availability {
  month: time.YearMonth,
  from: time.Timestamp,
  to: time.Timestamp,
  is_final: Bool,
  seconds: Tally,
  availability_percent: Percent?,
  target_percent: Target,
  budget: Budget,
  notice_seconds: Int,
  allowance: Budget?,
}

pub Availability is Json { writes_null = true }

pub fn month_figures(
  state: State,
  product: Product,
  month: time.YearMonth?,
  now: Second,
) -> Availability {
  claim succeeds == (period_of(state, product, month, now) returns _)
  claim if succeeds {
    if period_of(state, product, month, now) returns period {
      result.seconds.counts(state, product, period.from, period.from, period.to)
        and result.availability_percent == uptime.availability(result.seconds)
        and result.target_percent == revision_in_force(product, period.from).description.target
        and result.notice_seconds
          == revision_in_force(product, period.from).description.terms.notice
        and result.budget
          == uptime.budget(result.target_percent, result.seconds, period.end - period.to)
    }
  }

  // Silence never counts as up.
  claim if succeeds {
    if period_of(state, product, month, now) returns period {
      result.seconds.up <= range_list(period.from, period.to)
        .count(second => timeline.was_seen_up(state, product, second))
    }
  }

  // A month never has more maintenance than the allowance that it began with.
  claim if succeeds {
    if period_of(state, product, month, now) returns period {
      if revision_in_force(product, period.from).description.terms.allowance is some(total) {
        result.seconds.maintenance <= total
          and result.allowance is some(shown)
          and shown.total_seconds == total
          and shown.spent_seconds == result.seconds.maintenance
          and shown.remaining_seconds == total - result.seconds.maintenance
      } else {
        result.allowance is none
      }
    }
  }

  period = period_of(state, product, month, now)
  tally = replay.tally(state, product, period.from, period.to)
  proof timeline.silence_is_never_up(state, product, period.from, period.from, period.to)
  proof timeline.maintenance_is_what_was_spent(state, product, period.from, period.to)

  // A month keeps the target that it began with, so a bad one can't be rescued by lowering it.
  target = product.revision_at(period.from).description.target
  terms = product.terms(period.from)
  Availability {
    month: period.month,
    from: timestamp(period.from),
    to: timestamp(period.to),
    is_final: period.end <= state.settled(),
    seconds: tally,
    availability_percent: uptime.availability(tally),
    target_percent: target,
    budget: uptime.budget(target, tally, to_come: period.end - period.to),
    notice_seconds: terms.notice,
    allowance: uptime.allowance(terms, tally),
  }
}
