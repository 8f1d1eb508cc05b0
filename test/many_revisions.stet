// The largest product can be revised for the 10,000th time, and its revisions can all be read.
import json { Json }
import time
import web
import /src/names { Names }
import /src/products { Needs }
import /src/seconds { timestamp }
import ./built
import ./large { Shop }

const earlier = 9999

data Shown { needs: Needs, revised_at: time.Timestamp }
data Page is Json { items: List<Shown>, next: Text? }

fn needs_at(turn: Int) -> Needs {
  if turn % 2 == 0 { :all } else { :any }
}

fn main() {
  for together in [1, earlier] { revise(together) }
}

// The first `together` revisions are saved in one row, as earlier versions saved them all.
fn revise(together: Size) {
  components: Names = List.filled_by(100, index => large.name_of(index))
  created = Clock.now().seconds() - earlier
  shop = Shop { components, needs: List.filled_by(earlier, turn => needs_at(turn)), together }
  large.save_past(created, fresh_seconds: 60, batches: [], shop)

  server = built.start()
  operator = built.operator()
  body = json.object().put("components", components).put("target_percent", 99)
  revised = operator.request("/products/shop", web.Request {
    method: "PUT",
    body: :json(body.object("needs", json.object().put("at_least", 2)).finish()),
  })

  if revised.status != 200 { panic("it wasn't revised") }

  var listed = List<Shown>(), next: Text? = ""
  while next is some(from) {
    page = operator.get_json<Page>("/products/shop/revisions?limit=1000&from={from}")
    listed.append(page.items)
    next = page.next
  }

  saved = List.filled_by(earlier, turn => {
    Shown { needs: needs_at(turn), revised_at: timestamp(created + turn) }
  })

  if listed[0].needs != :at_least(2) or listed[1..] != saved.reversed() {
    panic("its revisions are wrong")
  }

  for page in ["status", "availability", "incidents"] { _ = operator.get("/products/shop/{page}") }
  built.stop(server)
}
