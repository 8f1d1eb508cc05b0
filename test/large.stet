// Helpers for the scripts in which shop needs the first of 1,000 components. The built server's
// clock can't be moved, so they save its past themselves, by the server's own code.
import io
import json { Json }
import time
import web
import server/rules
import server/saved_state
import /src/health { Freshness, Policy }
import /src/intake { ReportedCheck }
import /src/names { Name }
import /src/products { Component }
import /src/seconds { timestamp, Second }
import /src/state { database, State }
import ./built { Check }

pub const component_count = 1000

// As long as a name can be.
pub fn name_of(index: Int) -> Name { index.zero_pad(64) }

pub data StoppedClock { second: Second }

pub StoppedClock is Clock {
  fn now(self) -> Moment { Moment.from_seconds(@second) }
  forward monotonic, monotonic_micros
}

// A check of each component, all with one date and one result.
pub data Batch { location: Text, at: Second, passed: Bool = true }

// Makes a new data folder. Its components and shop were created at the second `created`, and then
// these batches came in on time.
pub fn save_past(created: Second, fresh_seconds: Freshness, batches: [Batch]) {
  io.remove_tree("data")
  with Clock = StoppedClock { second: created }, saved_state.Store = database.open() {
    database.change(rules.no_caller(), (state, tx) => {
      now = state.present(tx.now.seconds())  // It's `created`, but a proof doesn't know that.
      component = Component { policy: Policy { quorum: 1, fresh_seconds }, created: now }
      for index in 0..component_count { state.components.insert(name_of(index), component) }
      state.catalog.add_whole("shop", component.as_product(name_of(0)))
    })

    // It's quicker to save several at once.
    for run in batches.chunks_by(batch => copy batch.location) {
      for several in run.chunks(20) {
        database.change(
          rules.no_caller(),
          (state, tx) => record(edit state, several, tx.now.seconds()),
        )
      }
    }

    database.close()
  }
}

fn record(edit state: State, batches: [Batch], created: Second) {
  checks = batches.flat_map(batch => List.filled_by(component_count, index => {
    ReportedCheck { component: name_of(index), at: timestamp(batch.at), passed: batch.passed }
  }))

  last = batches[batches.size - 1]
  now = max(created, last.at)  // The rules refuse a change that's dated behind the clock.
  refused = intake.record(edit state, last.location, checks, now)
  if not refused.is_empty() { panic("checks were refused") }
}

// Sends the built server a check of each component, of which the first `failures` fail.
pub fn send_batch(probe: web.Client, at: Second, failures: Int) {
  began = Clock.monotonic()
  built.send(probe, List.filled_by(component_count, index => {
    Check { component: name_of(index), at: timestamp(at), passed: index >= failures }
  }))

  Log.line("a batch took {Clock.monotonic() - began}")
}

data Status is Json { status: Text, outage_began_at: time.Timestamp? }

pub fn check_down_since(began: Second) {
  shown = built.operator().get_json<Status>("/products/shop/status")
  if shown != Status { status: "down", outage_began_at: timestamp(began) } {
    panic("shop's outage is missing")
  }
}
