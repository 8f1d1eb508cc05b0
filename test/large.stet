// Helpers for the scripts that have 1,000 components, of which shop usually needs the first. The
// built server's clock can't be moved, so they save its past themselves, by the server's own code.
import io
import json { Json }
import time
import web
import server/rules
import server/saved_state
import /src/health { Freshness, Policy }
import /src/intake { ReportedCheck }
import /src/names { Name, Names }
import /src/products { Component, Definition, Description, Needs, Product, Revision, Terms }
import /src/seconds { timestamp, Second }
import /src/state { database, State }
import ./built { Check }

pub const component_count = 1000

// As long as a name can be.
pub fn name_of(index: Int) -> Name { index.zero_pad(64) }

data StoppedClock { second: Second }

StoppedClock is Clock {
  fn now(self) -> Moment { Moment.from_seconds(@second) }
  forward monotonic, monotonic_micros
}

// A check of each component, all with one date and one result.
pub data Batch { location: Text, at: Second, passed: Bool = true }

// The shop has a revision for each of its `needs`, a second apart. The first `together` are saved
// in one row, as earlier versions saved them all.
pub data Shop { components: Names = [name_of(0)], needs: List<Needs> = [:all], together: Size = 1 }

fn Shop.revision(self, created: Second, turn: Int) -> Revision {
  definition = Frozen.of(Definition { components: @components, needs: @needs[turn] })
  description = Description { definition, target: 99, terms: Terms {} }
  Revision { since: created + turn, description }
}

// Makes a new data folder. Its components and shop were created at the second `created`, and then
// these batches came in on time.
pub fn save_past(
  created: Second,
  fresh_seconds: Freshness,
  batches: [Batch],
  shop: Shop = Shop {},
) {
  io.remove_tree("data")
  with Clock = StoppedClock { second: created }, saved_state.Store = database.open() {
    database.change(rules.no_caller(), (state, tx) => {
      component = Component { policy: Policy { quorum: 1, fresh_seconds }, created }
      for index in 0..component_count { state.components.insert(name_of(index), component) }

      now = state.present(tx.now.seconds())  // It's `created`, but a proof doesn't know that.
      revisions = List.filled_by(shop.together, turn => shop.revision(now, turn))
      state.catalog.add_whole("shop", Product { revisions })
      for turn in shop.together..shop.needs.size {
        state.catalog.add("shop", shop.revision(now, turn))
      }
    })

    // It's quicker to save several at once.
    for run in batches.chunks_by(batch => copy batch.location) {
      for several in run.chunks(20) {
        database.change(
          rules.no_caller(),
          (state, tx) => record(edit state, several, tx.now.seconds()),
        )
      }
    }

    database.close()
  }
}

fn record(edit state: State, batches: [Batch], created: Second) {
  checks = batches.flat_map(batch => List.filled_by(component_count, index => {
    ReportedCheck { component: name_of(index), at: timestamp(batch.at), passed: batch.passed }
  }))

  last = batches[batches.size - 1]
  now = max(created, last.at)  // The rules refuse a change that's dated behind the clock.
  refused = intake.record(edit state, last.location, checks, now)
  if not refused.is_empty() { panic("checks were refused") }
}

// Sends the built server a check of each component, of which the first `failures` fail.
pub fn send_batch(probe: web.Client, at: Second, failures: Int) {
  began = Clock.monotonic()
  built.send(probe, List.filled_by(component_count, index => {
    Check { component: name_of(index), at: timestamp(at), passed: index >= failures }
  }))

  Log.line("a batch took {Clock.monotonic() - began}")
}

data Status is Json { status: Text, outage_began_at: time.Timestamp? }

pub fn check_down_since(began: Second) {
  shown = built.operator().get_json<Status>("/products/shop/status")
  if shown != Status { status: "down", outage_began_at: timestamp(began) } {
    panic("shop's outage is missing")
  }
}

// A probe that began `age` seconds ago sent `turns` batches, `spacing` seconds apart. Its next one,
// which is now, has to be accepted.
pub fn report_after_a_break(age: Int, turns: Size, spacing: Int, fresh_seconds: Freshness) {
  created = Clock.now().seconds() - age
  past = List.filled_by(turns, turn => Batch { location: "paris", at: created + turn * spacing })
  save_past(created, fresh_seconds, past)

  server = built.start()
  now = Clock.now().seconds()
  send_batch(built.probe("paris"), now, failures: 1)
  check_down_since(now)
  built.stop(server)
}
