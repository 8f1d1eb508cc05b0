// Components, and the products that are made of them. A product is a list of revisions.
part proofs/products

import ./health { Policy }
import ./names { Name, Names }
import ./seconds { Second }

pub data Component { policy: Policy, created: Second }

// How many of its components a product needs.
pub type Needs = all | any | at_least(PartCount)
pub type PartCount = Int where 1 <= it <= 100

pub data Definition { components: Names, needs: Needs }
  where 1 <= needs.out_of(components.size) <= components.size

pub fn Needs.out_of(self, total: Int) -> Int {
  match self {
    :all => total
    :any => 1
    :at_least(count) => count
  }
}

pub fn Definition.needed(self) -> Int { @needs.out_of(@components.size) }

pub type Percent = Decimal(4)
pub type Target = Percent where 0 < it <= 100

// Up to the length of the longest month.
pub type TermSeconds = Int where 0 <= it <= 2_678_400

// How far ahead maintenance has to be announced, and how much of it counts in a month. With no
// `allowance`, there's no limit.
pub data Terms { notice: TermSeconds = 0, allowance: TermSeconds? = none }

// The definition is shared, since looking a product up would otherwise copy every name that it has
// ever had.
pub data Description { definition: Frozen<Definition>, target: Target, terms: Terms }

// What a product is from the second `since` until its next revision.
pub data Revision { since: Second, description: Description }

// All of a product's revisions, oldest first.
pub data Product { revisions: List<Revision> }
  where revisions.size >= 1,
    every i in 1..revisions.size { revisions[i - 1].since < revisions[i].since }

pub fn Product.created(self) -> Second { @revisions[0].since }

pub fn Product.latest(self) -> Revision { @revisions[@revisions.size - 1] }

pub fn Product.revision_at(self, second: Second) -> Revision {
  require @created() <= second
  claim result == revision_in_force(self, second)

  @revisions[@revisions.partition_point(revision => revision.since <= second) - 1]
}

// A month keeps the terms that it began with. Here and elsewhere, `month_start` is the first second
// of a month in which the product existed.
pub fn Product.terms(self, month_start: Second) -> Terms {
  @revision_at(month_start).description.terms
}

// When the first revision after `second` takes over.
pub fn Product.next_revision(self, second: Second) -> Second {
  claim every later in second..result {
    revision_in_force(self, later) == revision_in_force(self, second)
  }

  @revisions.first_where(revision => revision.since > second)?.since else seconds.end_of_time
}

// A component's outages are those of a product that needs it alone.
pub fn Component.as_product(self, name: Name) -> Product {
  definition = Frozen.of(Definition { components: [name], needs: :all })
  description = Description { definition, target: 100, terms: Terms {} }
  Product { revisions: [Revision { since: @created, description }] }
}

// Only claims use the rest of this file.

pub spec fn revision_in_force(product: Product, second: Int) -> Revision {
  product.revisions.last_where(revision => revision.since <= second) else product.revisions[0]
}
