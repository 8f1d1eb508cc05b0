// Maintenance windows, and the time that moves add to them.
import server/store
import ./names { Name, Names }
import ./products { revision_in_force, Product }
import ./proofs/timeline { announced_for }
import ./seconds { Second }

pub type Note = Text where it.size <= 2000

// The seconds of a window from `starts` up to but not including `ends`, which were all announced at
// once.
pub data Stretch { announced: Second, starts: Second, ends: Second }

// How a stretch that a move added is saved. Use `Window.stretches` to find where it ends.
pub data Extension { announced: Second, starts: Second }

pub type Extensions = List<Extension>
  where every i in 1..it.size { it[i - 1].starts < it[i].starts }

// Announced maintenance, from the second `starts` up to but not including `ends`.
pub data Window {
  components: Names,
  note: Note,
  announced: Second,
  starts: Second,
  ends: Second,
  canceled: Second? = none,
  extensions: Extensions = [],
} where announced <= starts < ends

// When it really ends. That's before `starts` if it was canceled ahead of time.
pub fn Window.until(self) -> Second { @canceled else @ends }

pub fn Window.gave_notice(self, notice: Int) -> Bool { @starts - @announced >= notice }

// Any time that this adds is announced `now`, so that it can't excuse an outage that has begun.
pub fn Window.with_end(self, ends: Second, now: Second) -> Window {
  require @starts < ends
  claim result == Window { ..self, ends, extensions: result.extensions }
  claim every second in @starts..ends {
    announced_for(result, second) == if second < @ends { announced_for(self, second) } else { now }
  }

  added_from = min(@ends, ends)
  kept = @extensions[..@extensions.partition_point(extension => extension.starts < added_from)]
  if ends <= @ends { return Window { ..self, ends, extensions: kept } }
  Window { ..self, ends, extensions: kept + [Extension { announced: now, starts: added_from }] }
}

// The stretch that was first announced, and then one for each extension, as far as the second
// `until`. Any that starts after that is empty.
pub fn Window.stretches(self, until: Second) -> List<Stretch> {
  claim result.size == @extensions.size + 1 and result[0].announced == @announced
  claim every stretch in result {
    stretch.ends <= until and every second in stretch.starts..stretch.ends {
      announced_for(self, second) == stretch.announced
    }
  }

  claim every second in @starts..until {
    any stretch in result { stretch.starts <= second < stretch.ends }
  } by {
    index = @extensions.partition_point(extension => extension.starts <= second)
    prove result[index].starts <= second < result[index].ends
  }

  List.filled_by(@extensions.size + 1, index => {
    ends = min(@extensions.get(index)?.starts else until, until)
    if index == 0 {
      return Stretch { announced: @announced, starts: @starts, ends }
    }

    Extension { announced, starts } = @extensions[index - 1]
    Stretch { announced, starts, ends }
  })
}

// What moves have added and not taken off again, oldest first. Canceling makes no difference.
pub fn Window.added(self) -> List<Stretch> {
  // Each second is shown with the announcement that it's counted by.
  claim every stretch in result {
    every second in stretch.starts..stretch.ends {
      announced_for(self, second) == stretch.announced
    }
  }

  claim every second in @starts..@ends {
    announced_for(self, second) == @announced
      or any stretch in result { stretch.starts <= second < stretch.ends }
  }

  @stretches(until: @ends)[1..]
}

// Whether this component was one of the product's during the window, or when it was canceled.
pub fn Window.concerns(self, product: Product, component: Name) -> Bool {
  // Nobody reads about work that was over, or called off, before the component was theirs.
  claim if result {
    any revision in product.revisions {
      revision.description.definition.components.has(component)
        and revision.since <= (@canceled else @ends)
    }
  }

  // It's never hidden from a product whose seconds it could excuse.
  claim every second in max(@starts, product.created())..(@canceled else @ends) {
    if revision_in_force(product, second).description.definition.components.has(component) {
      result
    }
  }

  last = @canceled else (@ends - 1)
  first = min(@starts, last)
  from = max(product.revisions.partition_point(revision => revision.since <= first) - 1, 0)
  to = product.revisions.partition_point(revision => revision.since <= last)
  in_force = product.revisions[from..to]
  prove every second in max(first, product.created())..=last {
    any revision in in_force { revision == revision_in_force(product, second) }
  }

  in_force.any(revision => revision.description.definition.components.has(component))
}

// A proof can't follow a range of an index that has several keys for a row, so this isn't by
// component too.
pub data WindowIndexes { ending: store.Index<Second> }

pub WindowIndexes is store.Indexes<Text, Window> {
  fn add_keys(edit self, _id: Text, window: Window) { @ending.add(window.until()) }
}
