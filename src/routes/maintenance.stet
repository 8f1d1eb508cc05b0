// The routes for announcing maintenance, reading about it, moving its end and calling it off.
import error
import format { Flat }
import json { Json }
import time
import server/http { Created, Reply, Request, Response, SignedIn, Staff }
import server/verbs { Verbs }
import ../access
import ../names { Names }
import ../products { Product }
import ../proofs/late_moves
import ../proofs/past
import ../seconds { month_bounds, month_of, second_of, timestamp, Second }
import ../state { database, State }
import ../windows { Note, Window }
import ./components
import ./paging { Page, WantedPage }
import ./refusals { bad_field }

pub fn add_routes(edit router: http.Router<Text>) {
  router.write("POST /maintenance", announce)
  router.read("GET /maintenance", list)
  router.write("POST /maintenance/:id/move-end", move_end)
  router.write("POST /maintenance/:id/cancel", cancel)
  router.read("GET /products/:name/maintenance", list_for_product)
}

data StretchView {
  announced_at: time.Timestamp,
  starts_at: time.Timestamp,
  ends_at: time.Timestamp,
}

data WindowView {
  id: Text,
  components: Names,
  note: Text,
  announced_at: time.Timestamp,
  starts_at: time.Timestamp,
  ends_at: time.Timestamp,
  canceled_at: time.Timestamp?,
  added: List<StretchView>,
}

WindowView is Json { writes_null = true }

fn view(id: Str, window: Window) -> WindowView {
  WindowView {
    id,
    components: window.components,
    note: window.note,
    announced_at: timestamp(window.announced),
    starts_at: timestamp(window.starts),
    ends_at: timestamp(window.ends),
    canceled_at: window.canceled.map(second => timestamp(second)),
    added: window.added().map(stretch => StretchView {
      announced_at: timestamp(stretch.announced),
      starts_at: timestamp(stretch.starts),
      ends_at: timestamp(stretch.ends),
    }),
  }
}

// With no `starts_at`, it starts at once.
data Announcement is Json {
  components: Names,
  starts_at: time.Timestamp?,
  ends_at: time.Timestamp,
  note: Note = "",
}

fn announce(operator: Staff<Text>, request: Request, new: Announcement) -> Response {
  database.write(request, operator, (state, tx) => {
    components.check_exist(state, new.components)
    now = tx.now.seconds()
    state.check_clock(now)

    starts = new.starts_at.map(stamp => second_of(stamp)) else now
    ends = second_of(new.ends_at)
    if starts < now { fail bad_field("starts_at", "is in the past") }
    if ends <= starts { fail bad_field("ends_at", "must be after the start") }

    id = tx.new_id()
    window = Window { components: new.components, note: new.note, announced: now, starts, ends }
    state.windows.insert(id, window)
    Created(view(id, window)).respond()
  })
}

// A window in a list. Only a product's list has terms by which to say if it `is_short_notice`.
data ListedWindow is Json { window: Flat<WindowView>, is_short_notice: Bool? = none }

// Newest first.
fn list(_: Staff<Text>, request: Request, wanted: WantedPage) -> Page<ListedWindow> {
  database.read(request, state => {
    rows = state.windows.all().reversed()
    Page(rows.page(wanted.from, wanted.limit, (id, window) => {
      some(ListedWindow { window: Flat(view(id, window)) })
    }))
  })
}

// Newest first, and naming only the product's own components.
fn list_for_product(
  caller: SignedIn<Text>,
  request: Request,
  name: Str,
  wanted: WantedPage,
) -> Page<ListedWindow> {
  database.read(request, state => {
    product = access.product(state, caller, name)
    Page(state.windows.all().reversed().page(wanted.from, wanted.limit, (id, window) => {
      own = try Names.of(window.components.filter(component => window.concerns(product, component)))
      ListedWindow {
        window: Flat(WindowView { ..view(id, window), components: own }),
        is_short_notice: is_short_notice_for(product, window),
      }
    }))
  })
}

// Goes by the month in which the window starts, or the product's first if that's later.
fn is_short_notice_for(product: Product, window: Window) -> Bool {
  (start, _) = month_bounds(month_of(window.starts))
  not window.gave_notice(product.terms(max(start, product.created())).notice)
}

// Finds a window, and refuses if it can't be changed as of `now`.
fn window_to_change(state: State, id: Str, now: Second) -> Window {
  window = error.found(state.windows.get(id))
  state.check_clock(now)
  if window.canceled is not none or window.ends <= now {
    fail error.conflict("That maintenance is already over.", code: "already_over")
  }

  window
}

data NewEnd is Json { ends_at: time.Timestamp }

fn move_end(operator: Staff<Text>, request: Request, id: Str, new: NewEnd) -> Response {
  database.write(request, operator, (state, tx) => {
    moved = save_end(edit state, id, second_of(new.ends_at), tx.now.seconds())
    http.json_of(200, view(id, moved))
  })
}

// Returns the window as it's then saved.
fn save_end(edit state: State, id: Str, ends: Second, now: Second) -> Window {
  claim succeeds
    == ((old state).windows.row(id) is some(was)
      and was.canceled is none
      and (old state).clock_floor <= now < was.ends
      and max(was.starts, now) < ends)
  claim if succeeds { state.windows.row(id) == result and result.ends == ends }

  // No second that has passed counts differently for any product, and nor does the current one.
  claim every product: Product { past.counts_alike(old state, state, product, now + 1) }

  // It excuses no outage that has begun, and nothing of which it gives less than the notice.
  claim every product: Product {
    late_moves.excuses_nothing_late(old state, state, product, now)
  }

  window = window_to_change(state, id, now)
  if ends <= max(window.starts, now) {
    fail bad_field("ends_at", "must be after the start, and in the future")
  }

  moved = window.with_end(ends, now)
  state.windows.put(id, moved)
  proof late_moves.move_is_fair(old state, state, now)
  moved
}

// Calls off what's left of a window. The part that has passed stays maintenance.
fn cancel(operator: Staff<Text>, request: Request, id: Str) -> Response {
  database.write(request, operator, (state, tx) => {
    now = tx.now.seconds()
    var window = window_to_change(state, id, now)
    window.canceled = now
    state.windows.put(id, window)
    http.json_of(200, view(id, window))
  })
}
