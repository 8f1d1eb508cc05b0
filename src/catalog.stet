// Saves and finds products' revisions.
//
// Earlier versions kept all of a product's revisions in one row, which made each cost more than the
// last. So a product's own row is now written once, and each later revision has a row to itself.
// Only this module knows that: everywhere else, a Product is the whole of its history.
import server/store
import ./products { Definition, Description, Product, Revision, Target, Terms }
import ./seconds { Second }

pub type Catalog {
  products: store.Table<Text, FirstRevisions> = store.Table(),          // by name
  revisions: store.Table<(Text, Second), Description> = store.Table(),  // by name and time
}

pub Catalog is store.Tables { may edit }

// The revisions that a product had when its row was written. Any from the second of its first later
// revision on have been replaced.
data FirstRevisions { revisions: List<FirstRevision> }
  where revisions.size >= 1,
    every i in 1..revisions.size { revisions[i - 1].since < revisions[i].since }

// These fields are fixed by the data that's already saved.
data FirstRevision {
  since: Second,
  definition: Frozen<Definition>,
  target: Target,
  terms: Terms = Terms {},
}

fn FirstRevision.of(revision: Revision) -> FirstRevision {
  Description { definition, target, terms } = revision.description
  FirstRevision { since: revision.since, definition, target, terms }
}

fn FirstRevision.revision(self) -> Revision {
  description = Description { definition: @definition, target: @target, terms: @terms }
  Revision { since: @since, description }
}

pub fn Catalog.new() -> Catalog { Catalog {} }

pub fn Catalog.has(self, name: Str) -> Bool {
  claim result == (@products.row(name) is not none)

  @products.has(name)
}

pub fn Catalog.product(self, name: Str) -> Product? {
  claim if result is some(product) { @has_product(name, product) } else { not @has(name) }

  later = @later_revisions(name)
  earlier = try @products.read(name, first => first.before(later.first()?.since))
  prove every revision in earlier { @has_revision(name, revision) }
  prove every revision in later { @has_revision(name, revision) }
  prove every revision: Revision {
    if @has_revision(name, revision) { earlier.has(revision) or later.has(revision) }
  }

  Product { revisions: earlier + later }
}

// Those from before the second `end`, or all of them.
fn FirstRevisions.before(self, end: Second?) -> List<Revision> {
  claim result.size <= @revisions.size
  claim every i in 0..result.size { result[i] == @revisions[i].revision() }
  claim every i in 0..@revisions.size {
    (i < result.size) == (end is not some(second) or @revisions[i].since < second)
  }

  count = @revisions.partition_point(first => end is not some(second) or first.since < second)
  @revisions[..count].map(first => first.revision())
}

fn Catalog.later_revisions(self, name: Str) -> List<Revision> {
  claim every i in 1..result.size { result[i - 1].since < result[i].since }
  claim every revision in result {
    @revisions.row((name, revision.since)) == revision.description
  }

  claim every since: Second {
    if @revisions.row((name, since)) is some(description) {
      result.has(Revision { since, description })
    }
  }

  rows = @revisions.all().under(name).to_list()
  rows.map((((_, since), description)) => Revision { since, description })
}

// A product's current revision, without reading the others.
pub fn Catalog.latest(self, name: Str) -> Revision? {
  claim if result is some(revision) { @has_revision(name, revision) } else { not @has(name) }

  first = try @products.read(name, row => row.revisions[row.revisions.size - 1].revision())
  [((_, since), description)] =
    @revisions.all().under(name).reversed().limit(1).to_list() else return first
  Revision { since, description }
}

// Goes through the products in order of name, and leaves out those for which `to_item` is none.
pub fn Catalog.page<Item: Owned>(
  self,
  cursor: Str,
  limit: Int,
  to_item: fn(Str) -> Item?,
) -> store.Page<Item> {
  @products.all().page(cursor, limit, (name, _) => to_item(name))
}

// Saves a product's first revision, or its next. That replaces one from the same second.
pub fn Catalog.add(edit self, name: Str, revision: Revision) {
  // No other product changes.
  claim every other: Text {
    if other != name {
      @has(other) == (old self).has(other) and every one: Revision {
        @has_revision(other, one) == (old self).has_revision(other, one)
      }
    }
  }

  if @has(name) {
    @revisions.put((name, revision.since), revision.description)
  } else {
    @add_whole(name, Product { revisions: [revision] })
  }
}

// Saves a new product in one row. Given several revisions, that's what earlier versions did.
pub fn Catalog.add_whole(edit self, name: Str, product: Product) {
  revisions = product.revisions.map(revision => FirstRevision.of(revision))

  // allow(slow-guard): the line above has been through the same list.
  @products.insert(name, FirstRevisions { revisions })
}

// Whether no product has been removed since `before`, nor changed before the second `from`.
pub fn Catalog.only_changed_from(self, before: Catalog, from: Second) -> Bool {
  @products.all_changes(before.products, (_, old_row, new_row) => {
    old_row is none and new_row is some(row) and row.revisions[0].since >= from
  }) and @revisions.all_changes(before.revisions, ((_, since), _, _) => since >= from)
}

// Only claims use the rest of this file.

// Whether this is one of the named product's revisions.
pub spec fn Catalog.has_revision(self, name: Str, revision: Revision) -> Bool {
  if @revisions.row((name, revision.since)) is some(description) {
    return revision.description == description
  }

  @products.row(name) is some(row)
    and (any first in row.revisions { first.revision() == revision })
    and every at: Second {
      if at < revision.since { @revisions.row((name, at)) is none }
    }
}

// Whether the product has all of the named one's revisions, and no others.
pub spec fn Catalog.has_product(self, name: Str, product: Product) -> Bool {
  @has(name) and every revision: Revision {
    product.revisions.has(revision) == @has_revision(name, revision)
  }
}
