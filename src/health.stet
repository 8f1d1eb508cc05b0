// Decides from the probes' checks whether a component is up, and when its outages begin and end.
part proofs/health

import ./seconds { end_of_time, Second }

// What the probes show, before maintenance is taken into account.
pub type Health = up | down | unknown

pub type Quorum = Int where 1 <= it <= 100
pub type Freshness = Int where 1 <= it <= 3600

// A check is fresh for `fresh_seconds`, and it takes `quorum` locations to settle the matter.
pub data Policy { quorum: Quorum, fresh_seconds: Freshness }

pub data Check { at: Second, passed: Bool }

// One location's checks of one component, oldest first.
pub type Checks = List<Check> where every i in 1..it.size { it[i - 1].at < it[i].at }

// `passed` is none for a location that's silent. The vote stands until the second `until`, and the
// location is then silent until its `next_check`.
data Vote { passed: Bool?, until: Second, next_check: Second }

fn vote(checks: Checks, policy: Policy, second: Second) -> Vote {
  require second < end_of_time
  claim second < result.until
  claim every later in second..result.until {
    says(checks, true, policy, later) == (result.passed == true)
      and says(checks, false, policy, later) == (result.passed == false)
  }

  claim result.until <= result.next_check
  claim every later in result.until..result.next_check {
    not says(checks, true, policy, later) and not says(checks, false, policy, later)
  }

  made = checks.partition_point(check => check.at <= second)
  next_check = checks.get(made)?.at else end_of_time
  if checks.get(made - 1) is some(latest) and second < latest.at + policy.fresh_seconds {
    Vote {
      passed: latest.passed,
      until: min(latest.at + policy.fresh_seconds, next_check),
      next_check,
    }
  } else {
    Vote { passed: none, until: next_check, next_check }
  }
}

// The verdict stands until the second `until`, when a check is made or one that it needs goes
// stale.
data Verdict { health: Health, until: Second }

// It needs the first votes on each side, so it stands longest if the newest come first.
fn judge(locations: [Checks], policy: Policy, second: Second) -> Verdict {
  require second < end_of_time
  claim second < result.until
  claim every later in second..result.until { result.health == health_at(locations, policy, later) }

  var passing = 0, failing = 0, until = end_of_time
  for done, checks in locations {
    invariant every later in second..until {
      passing == min(saying(locations[..done], true, policy, later), policy.quorum)
        and failing == min(saying(locations[..done], false, policy, later), policy.quorum)
    }

    cast = vote(checks, policy, second)
    if cast.passed == true and passing < policy.quorum {
      passing += 1
      until = min(until, cast.until)
    } else if cast.passed == false and failing < policy.quorum {
      failing += 1
      until = min(until, cast.until)
    } else {
      until = min(until, cast.next_check)
    }
  }

  health: Health = if failing >= policy.quorum {
    :down
  } else if passing >= policy.quorum {
    :up
  } else {
    :unknown
  }

  Verdict { health, until }
}

// The health of a component or a product, and the first second of the outage that it's in, if any.
pub data Condition { health: Health = :unknown, outage_began: Second? = none }

// Returns the condition at `second`, given the one just before it.
pub fn Condition.followed_by(self, health: Health, second: Second) -> Condition {
  claim result.health == health

  // An outage begins at the first second that's down, and only being seen up ends it.
  claim if health is :up { result.outage_began is none }
  claim if health is not :up and @outage_began is not none { result.outage_began == @outage_began }
  claim if @outage_began is none {
    result.outage_began == if health is :down { some(second) } else { none }
  }

  outage_began: Second? = match health {
    :up => none
    :down => @outage_began else second
    :unknown => @outage_began
  }

  Condition { health, outage_began }
}

pub data Change { at: Second, condition: Condition }

// Returns each change in a component's condition from the second `from` up to but not including
// `to`, given its condition just before. That includes those still to come if no more checks
// arrive, so silence turns into unknown time without anything having to run.
pub fn changes(
  locations: [Checks],
  policy: Policy,
  before: Condition,
  from: Second,
  to: Second,
) -> List<Change> {
  require from < to <= end_of_time
  claim every second in from..to {
    recorded_at(result, before, second).health == health_at(locations, policy, second)
  }

  // Silence never counts as up.
  claim every second in from..to {
    if recorded_at(result, before, second).health is :up {
      any checks in locations {
        any check in checks {
          check.passed and 0 <= second - check.at < policy.fresh_seconds
        }
      }
    }
  }

  // Each outage has the right first second.
  claim dates_outages(result, before, from, end_of_time)
  claim every second in from..end_of_time { has_true_beginning(result, before, from, second) } by {
    beginnings_are_true(result, before, from, second)
  }

  claim every change in result { from <= change.at < to }
  claim every i in 1..result.size { result[i - 1].at < result[i].at }

  var found = List<Change>(), condition = before, second = from
  while second < to {
    // What's been recorded is right so far, and says that the last condition lasts for good.
    invariant every earlier in from..second {
      recorded_at(found, before, earlier).health == health_at(locations, policy, earlier)
    }

    invariant every change in found { from <= change.at < min(second, to) }
    invariant dates_outages(found, before, from, min(second, end_of_time))
    invariant every later in second - 1..end_of_time {
      recorded_at(found, before, later) == condition
    }

    verdict = judge(locations, policy, second)
    next = condition.followed_by(verdict.health, second)
    if next != condition {
      condition = next
      found.push(Change { at: second, condition })
    }

    second = verdict.until
  }

  found
}

// Follows the changes that were `found` from the second `from` on with some that were saved for
// `later`. Those keep their health, but the outage that they're in may now be another.
pub fn carry_on(found: [Change], later: [Change], before: Condition, from: Second) -> List<Change> {
  spec resumes = later.first()?.at else end_of_time

  proved require dates_outages(found, before, from, end_of_time)
  proved require every change in found { from <= change.at < resumes }
  proved require every i in 1..found.size { found[i - 1].at < found[i].at }
  proved require every i in 1..later.size { later[i - 1].at < later[i].at }
  proved require from < resumes
  claim every second in from..resumes {
    recorded_at(result, before, second) == recorded_at(found, before, second)
  }

  claim every second in resumes..end_of_time {
    recorded_at(result, before, second).health == recorded_at(later, before, second).health
  }

  claim dates_outages(result, before, from, end_of_time)
  claim every change in result { from <= change.at }
  claim every i in 1..result.size { result[i - 1].at < result[i].at }

  var all = copy found, condition = found.last()?.condition else before
  for done, saved in later {
    invariant every change in all {
      from <= change.at and (done == later.size or change.at < later[done].at)
    }

    invariant condition == (all.last()?.condition else before)
    invariant if done > 0 {
      condition.health == later[done - 1].condition.health
        and every second in resumes..end_of_time {
          recorded_at(all, before, second).health
            == recorded_at(later[..done], before, second).health
        }
    }

    next = condition.followed_by(saved.condition.health, saved.at)
    if next != condition {
      condition = next
      all.push(Change { at: saved.at, condition })
    }
  }

  all
}

// Only claims use the rest of this file.

// Whether a location's latest check as of `second` is still fresh, and has this result.
spec fn says(checks: [Check], passed: Bool, policy: Policy, second: Int) -> Bool {
  any check in checks {
    check.passed == passed
      and check.at <= second < check.at + policy.fresh_seconds
      and every other in checks { not (check.at < other.at <= second) }
  }
}

spec fn saying(locations: [Checks], passed: Bool, policy: Policy, second: Int) -> Int {
  locations.count(checks => says(checks, passed, policy, second))
}

// If there's a quorum on both sides then it's down, since some customers can't reach it.
spec fn health_at(locations: [Checks], policy: Policy, second: Int) -> Health {
  if saying(locations, false, policy, second) >= policy.quorum { return :down }
  if saying(locations, true, policy, second) >= policy.quorum { :up } else { :unknown }
}

pub spec fn recorded_at(history: [Change], before: Condition, second: Int) -> Condition {
  last = history.last() else return before
  if last.at <= second { return last.condition }
  recorded_at(history[..history.size - 1], before, second)
}

// The first second of the outage that's open at `second`, given the one that was open just before.
pub spec fn outage_at(open_before: Int?, health: Health, second: Int) -> Int? {
  if health is :up { return none }
  if open_before is none and health is :down { second } else { open_before }
}

pub spec fn dates_outages(history: [Change], before: Condition, from: Int, to: Int) -> Bool {
  recorded_at(history, before, from - 1) == before and every second in from..to {
    recorded_at(history, before, second).outage_began == outage_at(
      recorded_at(history, before, second - 1).outage_began,
      recorded_at(history, before, second).health,
      second,
    )
  }
}
