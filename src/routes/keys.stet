// The routes by which operators issue and revoke keys.
import codec
import error
import json { Json }
import time
import server/auth
import server/http { Created, Reply, Request, Response, Staff }
import server/verbs { Verbs }
import ../keys { Holder, IssuedKey }
import ../seconds { timestamp }
import ../state { database }
import ./paging { Page, WantedPage }
import ./refusals { bad_field }

pub fn add_routes(edit router: http.Router<Text>) {
  router.write("POST /keys", issue)
  router.read("GET /keys", list)
  router.write("DELETE /keys/:id", revoke)
}

data KeyView is Json { id: Text, holder: Holder, issued_at: time.Timestamp }

fn view(id: Str, key: IssuedKey) -> KeyView {
  KeyView { id, holder: key.holder, issued_at: timestamp(key.issued) }
}

fn issue(operator: Staff<Text>, request: Request, holder: Holder) -> Response {
  token = auth.new_token()
  response = database.write(request, operator, (state, tx) => {
    if holder is :customer(customer)
        and not customer.products.all(name => state.catalog.has(name)) {
      fail bad_field("products", "names one that doesn't exist")
    }

    id = tx.new_id()
    key = IssuedKey { hash: codec.hex(token.hash), holder, issued: tx.now.seconds() }
    state.keys.insert(id, key)
    Created(view(id, key)).respond()
  })

  response.with_token("token", token)
}

fn list(_: Staff<Text>, request: Request, wanted: WantedPage) -> Page<KeyView> {
  database.read(request, state => {
    Page(state.keys.all().page(wanted.from, wanted.limit, (id, key) => some(view(id, key))))
  })
}

fn revoke(operator: Staff<Text>, request: Request, id: Str) -> Response {
  database.write(request, operator, (state, _) => {
    if not state.keys.has(id) { fail error.not_found() }
    state.keys.remove(id)
    http.empty(204)
  })
}
