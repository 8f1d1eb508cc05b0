// The largest product can be revised for the 10,000th time, and its revisions can all be read.
import io
import json { Json }
import time
import web
import server/rules
import server/saved_state
import /src/health { Policy }
import /src/names { Names }
import /src/products { Component, Definition, Description, Needs, Product, Revision, Terms }
import /src/seconds { timestamp, Second }
import /src/state { database }
import ./built
import ./large { StoppedClock }

const earlier = 9999

data Shown { needs: Needs, revised_at: time.Timestamp }
data Page is Json { items: List<Shown>, next: Text? }

fn needs_at(turn: Int) -> Needs {
  if turn % 2 == 0 { :all } else { :any }
}

// The first `together` are saved in one row, as earlier versions saved them all.
fn save_revisions(components: Names, created: Second, together: Size) {
  descriptions = List.filled_by(earlier, turn => {
    definition = Frozen.of(Definition { components, needs: needs_at(turn) })
    Description { definition, target: 99, terms: Terms {} }
  })

  io.remove_tree("data")
  with Clock = StoppedClock { second: created }, saved_state.Store = database.open() {
    database.change(rules.no_caller(), (state, tx) => {
      component = Component { policy: Policy { quorum: 1, fresh_seconds: 60 }, created }
      for name in components { state.components.insert(name, component) }

      now = state.present(tx.now.seconds())  // It's `created`, but a proof doesn't know that.
      revisions = List.filled_by(together, turn => {
        Revision { since: now + turn, description: descriptions[turn] }
      })

      state.catalog.add_whole("shop", Product { revisions })
      for turn in together..earlier {
        state.catalog.add("shop", Revision { since: now + turn, description: descriptions[turn] })
      }
    })

    database.close()
  }
}

fn main() {
  for together in [1, earlier] { revise(together) }
}

fn revise(together: Size) {
  components: Names = List.filled_by(100, index => large.name_of(index))
  created = Clock.now().seconds() - earlier
  save_revisions(components, created, together)

  server = built.start()
  operator = built.operator()
  body = json.object().put("components", components).put("target_percent", 99)
  revised = operator.request("/products/shop", web.Request {
    method: "PUT",
    body: :json(body.object("needs", json.object().put("at_least", 2)).finish()),
  })

  if revised.status != 200 { panic("it wasn't revised") }

  var listed = List<Shown>(), next: Text? = ""
  while next is some(from) {
    page = operator.get_json<Page>("/products/shop/revisions?limit=1000&from={from}")
    listed.append(page.items)
    next = page.next
  }

  saved = List.filled_by(earlier, turn => {
    Shown { needs: needs_at(turn), revised_at: timestamp(created + turn) }
  })

  if listed[0].needs != :at_least(2) or listed[1..] != saved.reversed() {
    panic("its revisions are wrong")
  }

  for page in ["status", "availability", "incidents"] { _ = operator.get("/products/shop/{page}") }
  built.stop(server)
}
