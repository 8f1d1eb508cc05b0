// The stored data, and the rules that every change to it has to pass.
import error
import json { Json }
import server/saved_state { Tx }
import server/store
import ./health { Check, Condition, Policy }
import ./history { has_last_checks, has_true_dates, keeps_checks }
import ./proofs/past
import ./seconds { end_of_time, Second }
import ./proofs/timeline { announced_for }

// Names appear in paths, and have one spelling each.
pub type Name = Text where is_name(it), "must be 1 to 64 lowercase letters, digits, - or _"

fn is_name(text: Str) -> Bool {
  1 <= text.size <= 64 and text.bytes.all(byte => byte is 'a'..='z' | '0'..='9' | '-' | '_')
}

pub type Names = List<Name>
  where 1 <= it.size <= 100 and Set.of(it).size == it.size, "must be 1 to 100 different names"

// How many seconds late a check may arrive. History that's older than this is final.
pub const max_delay = 900

pub data Component { policy: Policy, created: Second }

// How many of its components a product needs.
pub type Needs = all | any | at_least(PartCount)
pub type PartCount = Int where 1 <= it <= 100

pub data Definition { components: Names, needs: Needs }
  where 1 <= needs.out_of(components.size) <= components.size

pub fn Needs.out_of(self, total: Int) -> Int {
  match self {
    :all => total
    :any => 1
    :at_least(count) => count
  }
}

pub fn Definition.needed(self) -> Int { @needs.out_of(@components.size) }

pub type Percent = Decimal(4)
pub type Target = Percent where 0 < it <= 100

// Up to the length of the longest month.
pub type TermSeconds = Int where 0 <= it <= 2_678_400

// How far ahead maintenance has to be announced, and how much of it counts in a month. With no
// `allowance`, there's no limit.
pub data Terms { notice: TermSeconds = 0, allowance: TermSeconds? = none }

// What a product is from the second `since` until its next revision. The definition is shared,
// since looking a product up would otherwise copy every name that it has ever had.
pub data Revision {
  since: Second,
  definition: Frozen<Definition>,
  target: Target,
  terms: Terms = Terms {},
}

// A revision as it's saved, under its `since`.
pub data Description { definition: Frozen<Definition>, target: Target, terms: Terms }

pub fn Description.as_of(self, since: Second) -> Revision {
  Revision { since, definition: @definition, target: @target, terms: @terms }
}

pub data Product { revisions: List<Revision> }
  where revisions.size >= 1,
    every i in 1..revisions.size { revisions[i - 1].since < revisions[i].since }

pub fn Product.created(self) -> Second { @revisions[0].since }

pub fn Product.latest(self) -> Revision { @revisions[@revisions.size - 1] }

pub fn Product.revisions_before(self, second: Second) -> List<Revision> {
  claim result.size <= @revisions.size and result == @revisions[..result.size]
  claim every i in 0..@revisions.size { (i < result.size) == (@revisions[i].since < second) }

  @revisions[..@revisions.partition_point(revision => revision.since < second)]
}

pub spec fn revision_in_force(product: Product, second: Int) -> Revision {
  product.revisions.last_where(revision => revision.since <= second) else product.revisions[0]
}

pub fn Product.revision_at(self, second: Second) -> Revision {
  require @created() <= second
  claim result == revision_in_force(self, second)

  @revisions[@revisions.partition_point(revision => revision.since <= second) - 1]
}

// A month keeps the terms that it began with. Here and elsewhere, `month_start` is the first second
// of a month in which the product existed.
pub fn Product.terms(self, month_start: Second) -> Terms { @revision_at(month_start).terms }

// When the first revision after `second` takes over.
pub fn Product.next_revision(self, second: Second) -> Second {
  claim every later in second..result {
    revision_in_force(self, later) == revision_in_force(self, second)
  }

  @revisions.first_where(revision => revision.since > second)?.since else end_of_time
}

// A component's outages are those of a product that needs it alone.
pub fn Component.as_product(self, name: Name) -> Product {
  definition = Frozen.of(Definition { components: [name], needs: :all })
  Product { revisions: [Revision { since: @created, definition, target: 100 }] }
}

pub type Note = Text where it.size <= 2000

// Time that was added to a window by moving its end. It runs from the second `starts` until the
// next extension does, or the window ends.
pub data Extension { announced: Second, starts: Second }

pub type Extensions = List<Extension>
  where every i in 1..it.size { it[i - 1].starts < it[i].starts }

// Announced maintenance, from the second `starts` up to but not including `ends`.
pub data Window {
  components: Names,
  note: Note,
  announced: Second,
  starts: Second,
  ends: Second,
  canceled: Second? = none,
  extensions: Extensions = [],
} where announced <= starts < ends

// When it really ends. That's before `starts` if it was canceled ahead of time.
pub fn Window.until(self) -> Second { @canceled else @ends }

pub fn Window.gave_notice(self, notice: Int) -> Bool { @starts - @announced >= notice }

// Any time that this adds is announced `now`, so that it can't excuse an outage that has begun.
pub fn Window.with_end(self, ends: Second, now: Second) -> Window {
  require @starts < ends
  claim result == Window { ..self, ends, extensions: result.extensions }
  claim every second in @starts..ends {
    announced_for(result, second) == if second < @ends { announced_for(self, second) } else { now }
  }

  added_from = min(@ends, ends)
  kept = @extensions[..@extensions.partition_point(extension => extension.starts < added_from)]
  if ends <= @ends { return Window { ..self, ends, extensions: kept } }
  Window { ..self, ends, extensions: kept + [Extension { announced: now, starts: added_from }] }
}

// The seconds from `starts` up to but not including `ends`, which one move added to a window.
pub data Added { announced: Second, starts: Second, ends: Second }

// What moves have added and not taken off again, oldest first. Canceling makes no difference.
pub fn Window.added(self) -> List<Added> {
  // Each second is shown with the announcement that it's counted by.
  claim every stretch in result {
    every second in stretch.starts..stretch.ends {
      announced_for(self, second) == stretch.announced
    }
  }

  claim every second in @starts..@ends {
    announced_for(self, second) == @announced
      or any stretch in result { stretch.starts <= second < stretch.ends }
  }

  List.filled_by(@extensions.size, index => {
    Extension { announced, starts } = @extensions[index]
    Added { announced, starts, ends: @extensions.get(index + 1)?.starts else @ends }
  })
}

// Whether this component was one of the product's during the window, or when it was canceled.
pub fn Window.concerns(self, product: Product, component: Name) -> Bool {
  // Nobody reads about work that was over, or called off, before the component was theirs.
  claim if result {
    any revision in product.revisions {
      revision.definition.components.has(component) and revision.since <= (@canceled else @ends)
    }
  }

  // It's never hidden from a product whose seconds it could excuse.
  claim every second in max(@starts, product.created())..(@canceled else @ends) {
    if revision_in_force(product, second).definition.components.has(component) { result }
  }

  last = @canceled else (@ends - 1)
  first = min(@starts, last)
  from = max(product.revisions.partition_point(revision => revision.since <= first) - 1, 0)
  to = product.revisions.partition_point(revision => revision.since <= last)
  in_force = product.revisions[from..to]
  prove every second in max(first, product.created())..=last {
    any revision in in_force { revision == revision_in_force(product, second) }
  } by {
    index = product.revisions.partition_point(revision => revision.since <= second) - 1
    prove product.revisions[index] == revision_in_force(product, second)
    prove from <= index < to
  }

  in_force.any(revision => revision.definition.components.has(component))
}

// A proof can't follow a range of an index that has several keys for a row, so this isn't by
// component too.
pub data WindowIndexes { ending: store.Index<Second> }

WindowIndexes is store.Indexes<Text, Window> {
  fn add_keys(edit self, _id: Text, window: Window) { @ending.add(window.until()) }
}

// Whom a key was issued to.
pub type Holder = probe(Probe) | customer(Customer)
pub Holder is Json { tag = :member("kind") }

pub data Probe { location: Name }
pub data Customer { name: Name, products: Names }

// Only a hash of the key's token is kept.
pub data IssuedKey { hash: Text, holder: Holder, issued: Second }

pub data KeyIndexes { hash: store.Index<Text> }

KeyIndexes is store.Indexes<Text, IssuedKey> {
  fn add_keys(edit self, _id: Text, key: IssuedKey) { @hash.add_unique(key.hash) }
}

pub data LastCheckIndexes { dated: store.Index<(Text, Second)> }

LastCheckIndexes is store.Indexes<(Text, Text), Check> {
  fn add_keys(edit self, key: (Text, Text), check: Check) { @dated.add((key.0, check.at)) }
}

pub type State {
  pub keys: store.Table<Text, IssuedKey, store.InMemory, KeyIndexes> = store.Table(),     // by id
  pub components: store.Table<Text, Component> = store.Table(),                           // by name
  pub windows: store.Table<Text, Window, store.InMemory, WindowIndexes> = store.Table(),  // by id

  // Each product as it was first described, by name. One that an earlier version saved also has the
  // revisions that it had by then. Use `product` to read one.
  pub products: store.Table<Text, Product> = store.Table(),

  // Each later description, by product and time.
  pub revisions: store.Table<(Text, Second), Description> = store.Table(),

  // Whether each recent check passed, by component, location and time.
  pub checks: store.Table<(Text, Text, Second), Bool> = store.Table(),

  // A copy of each location's last check, by component and location, so that those that have gone
  // stale can be passed over. It's filled in from `checks` at each start.
  pub last_checks: store.Table<(Text, Text), Check, store.Unsaved, LastCheckIndexes> =
    store.Table(),

  // Each change in a component's condition, by component and time.
  pub history: store.Table<(Text, Second), Condition> = store.Table(),

  // When the newest check was made. It can't run ahead unless a probe's clock and ours both do.
  pub newest_check: Second = 0,
}

pub State is store.Tables

// Whether this is one of the named product's revisions. A later description from the same second
// replaces one that's in `products`.
pub spec fn State.has_revision(self, name: Str, revision: Revision) -> Bool {
  if @revisions.row((name, revision.since)) is some(description) {
    return revision == description.as_of(revision.since)
  }

  @products.row(name) is some(first) and first.revisions.has(revision) and every at: Second {
    if at < revision.since { @revisions.row((name, at)) is none }
  }
}

// Whether the product has all of the named one's revisions, and no others.
pub spec fn State.has_product(self, name: Str, product: Product) -> Bool {
  @products.row(name) is not none and every revision: Revision {
    product.revisions.has(revision) == @has_revision(name, revision)
  }
}

pub fn State.product(self, name: Str) -> Product? {
  claim if result is some(product) {
    @has_product(name, product)
  } else {
    @products.row(name) is none
  }

  first = try @products.get(name)
  later = @later_revisions(name)
  next = later.first() else return first
  earlier = first.revisions_before(next.since)
  prove every revision in earlier { @has_revision(name, revision) }
  prove every revision in later { @has_revision(name, revision) }
  prove every revision: Revision {
    if @has_revision(name, revision) { earlier.has(revision) or later.has(revision) }
  }

  Product { revisions: earlier + later }
}

fn State.later_revisions(self, name: Str) -> List<Revision> {
  claim every i in 1..result.size { result[i - 1].since < result[i].since }
  claim every revision in result {
    @revisions.row((name, revision.since)) is some(description)
      and revision == description.as_of(revision.since)
  }

  claim every since: Second {
    if @revisions.row((name, since)) is some(description) { result.has(description.as_of(since)) }
  }

  rows = @revisions.all().under(name).to_list()
  rows.map((((_, since), description)) => description.as_of(since))
}

// A product's current description, without reading the others.
pub fn State.latest_revision(self, name: Str) -> Revision? {
  first = try @products.read(name, product => product.latest())
  [((_, since), description)] =
    @revisions.all().under(name).reversed().limit(1).to_list() else return first
  description.as_of(since)
}

// The time is at least this, even if the clock says `now` because it has been set back.
pub fn State.present(self, now: Second) -> Second { max(now, @newest_check) }

// The seconds before this one are final. It goes by saved checks, since the clock can be set back.
pub fn State.settled(self) -> Second { @newest_check - max_delay }

// Refuses a change that would be dated `now`, and so reach into a past that's already known.
pub fn State.check_clock(self, now: Second) {
  if now < @newest_check {
    fail error.conflict("The server's clock is behind the newest check.", code: "clock_behind")
  }
}

pub const database = saved_state.Database<State>.new()

pub State is saved_state.Stored {
  // A key may be revoked while a request that used it is still running.
  fn check_caller(self, user: saved_state.AppUser, _now: Moment) {
    if user.key_hash is not none and not @keys.has(user.id) {
      fail error.new(401, code: "key_revoked")
    }
  }

  fn rules(before: State, after: State, edit tx: Tx) {
    // A new table won't compile until it's listed here. Give it a rule, or write `name: _`.
    State {
      keys: _,
      components,
      products,
      revisions,
      windows,
      checks: _,
      last_checks: _,
      history,
      newest_check,
    } = after

    now = tx.now.seconds()
    present = after.present(now)

    tx.guard_rule("the newest check never gets older", newest_check >= before.newest_check)

    // A late check is judged by the component's settings, so new ones would reach into the past.
    are_components_fixed = components.all_old_rows(before.components, _ => false)
    kept_components = tx.keeps_rule("a component is never changed or removed", are_components_fixed)
    proved require kept_components

    is_past_kept = products.all_changes(before.products, (_, old_product, new_product) => {
      old_product is none and new_product is some(product) and product.created() >= present
    }) and revisions.all_changes(before.revisions, ((_, since), _, _) => since >= present)

    tx.guard_rule("a product is never removed, and its past is never revised", is_past_kept)

    are_windows_honest = windows.all_changes(before.windows, (_, old_window, new_window) => {
      window = new_window else return false
      if now < present { return false }
      was = old_window else return window.announced == now and window.extensions.is_empty()
      if was.canceled is not none or was.ends <= now { return false }
      window == Window { ..was, canceled: now }
        or (max(now, was.starts) < window.ends and window == was.with_end(window.ends, now))
    })

    kept_windows = tx.keeps_rule(
      "maintenance is only announced, moved or canceled as of now",
      are_windows_honest,
    )
    proved require kept_windows

    is_history_final =
      history.all_changes(before.history, ((_, at), _, _) => at >= present - max_delay)
    tx.guard_rule("history is final once it's too late for checks", is_history_final)

    // These are proved of every route, and never run.
    if not tx.skips_proof {
      proved require if has_true_dates(before.history) { has_true_dates(history) }
      proved require if has_last_checks(before) { has_last_checks(after) }
      proved require keeps_checks(before, after)
      proved require past.is_kept(before, after, max(now, before.newest_check) - max_delay)
    }
  }
}

pub proof fn new_history_has_true_dates() { claim has_true_dates(State {}.history) }
