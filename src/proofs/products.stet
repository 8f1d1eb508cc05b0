// Lemmas about a product's list of revisions.
part of products

// Products that have the same revisions have them in the same order.
pub proof fn same_order(one: Product, other: Product, done: Int) {
  require every revision: Revision { one.revisions.has(revision) == other.revisions.has(revision) }
  require 0 <= done <= min(one.revisions.size, other.revisions.size)
  require every i in 0..done { one.revisions[i] == other.revisions[i] }
  decreases one.revisions.size - done
  claim one == other

  if done < one.revisions.size { prove other.revisions.has(one.revisions[done]) }
  if done < other.revisions.size { prove one.revisions.has(other.revisions[done]) }
  if done < one.revisions.size { same_order(one, other, done + 1) }
}

pub proof fn newest_is_in_force(product: Product, second: Int) {
  spec in_force = revision_in_force(product, second)

  require product.created() <= second

  claim product.revisions.has(in_force) and in_force.since <= second
  claim every revision in product.revisions {
    if revision.since <= second { revision.since < in_force.since or revision == in_force }
  }
}
