// Decides what one second counts as for a product, from its components and their maintenance.
part proofs/status

import ./health { Condition, Health }
import ./seconds { end_of_time, Second }
import ./windows { Stretch }

pub type Status = up | down | maintenance | unknown

// When the maintenance that's under way was announced, if there is any. It stands until `until`.
pub data Cover { announced: Second?, until: Second }

// Where windows overlap, the earliest announcement counts, since it excuses all that a later one
// would.
pub fn cover(stretches: [Stretch], second: Second) -> Cover {
  require second < end_of_time
  claim second < result.until
  claim every later in second..result.until {
    if result.announced is some(announced) {
      any stretch in stretches {
        stretch.starts <= later < stretch.ends and stretch.announced == announced
      }
    }
  }

  claim every later in second..result.until {
    every stretch in stretches {
      if stretch.starts <= later < stretch.ends {
        result.announced is some(first) and first <= stretch.announced
      }
    }
  }

  var announced: Second? = none, until = end_of_time
  for stretch in stretches {
    if second < stretch.starts {
      until = min(until, stretch.starts)
    } else if second < stretch.ends {
      until = min(until, stretch.ends)
      announced = min(stretch.announced, announced else stretch.announced)
    }
  }

  Cover { announced, until }
}

// One of a product's components during one second. `announced` is that of its `Cover`.
pub data Part { condition: Condition, announced: Second? }

// A product is up if enough components are, and down if it would be even with all the unknown ones
// up.
pub fn product_health(parts: [Part], needed: Int) -> Health {
  require 1 <= needed <= parts.size
  claim (result is :up) == (parts.count(part => part.condition.health is :up) >= needed)
  claim (result is :down) == (parts.count(part => part.condition.health is not :down) < needed)

  up = parts.count(part => part.condition.health is :up)
  down = parts.count(part => part.condition.health is :down)
  if up >= needed { :up } else if down > parts.size - needed { :down } else { :unknown }
}

// The product's outage matters as well as the component's, since it can pass from one to another.
fn Part.is_excused(self, product_outage_began: Second?, notice: Size) -> Bool {
  announced = @announced else return false
  is_in_time(announced, @condition.outage_began, notice)
    and is_in_time(announced, product_outage_began, notice)
}

// Even if no notice is due, an announcement in the very second that an outage began is too late, as
// it may have come second.
fn is_in_time(announced: Second, outage_began: Second?, notice: Size) -> Bool {
  began = outage_began else return true
  announced < began and began - announced >= notice
}

// `product` is the product's own condition. The second is maintenance if the announced work alone
// leaves too few components, unless the failures outside it would have done that anyway. If that
// takes a failure whose probes have gone silent, the second is unknown.
pub fn status(parts: [Part], needed: Int, product: Condition, notice: Size) -> Status {
  require 1 <= needed <= parts.size
  spec is_planned = parts.count(part => came_in_time(part, product.outage_began, notice))
      > parts.size - needed
    and parts.count(
      part => part.condition.health is :down
        and not came_in_time(part, product.outage_began, notice)
    ) <= parts.size - needed
  claim (result is :maintenance)
    == (is_planned
      and parts.count(part => is_failing(part, product.outage_began, notice))
        <= parts.size - needed)
  claim match result {
    :up => product.health is :up and not is_planned
    :down => product.health is :down and not is_planned
    :unknown => product.health is :unknown or is_planned
    :maintenance => true
  }

  // Maintenance announced after an outage began can't excuse it.
  claim if product.health is :down and product.outage_began is some(began) {
    if parts.all(part => (part.announced else began) >= began) { result is :down }
  }

  spare = parts.size - needed
  planned = parts.count(part => part.is_excused(product.outage_began, notice))
  unplanned = parts.count(part => {
    part.condition.health is :down and not part.is_excused(product.outage_began, notice)
  })

  if planned > spare and unplanned <= spare {
    failing = parts.count(part => {
      part.condition.outage_began is not none and not part.is_excused(product.outage_began, notice)
    })

    return if failing > spare { :unknown } else { :maintenance }
  }

  by_probes(product.health)
}

// What a second counts as if no window does.
pub fn by_probes(health: Health) -> Status {
  match health {
    :up => :up
    :down => :down
    :unknown => :unknown
  }
}

// Only claims use the rest of this file.

pub spec fn came_in_time(part: Part, product_outage_began: Int?, notice: Int) -> Bool {
  part.announced is some(announced)
    and not (part.condition.outage_began is some(began) and began < announced + max(notice, 1))
    and not (product_outage_began is some(began) and began < announced + max(notice, 1))
}

// Whether its own outage is open, even if its probes are silent, and no maintenance counts for it.
pub spec fn is_failing(part: Part, product_outage_began: Int?, notice: Int) -> Bool {
  part.condition.outage_began is not none and not came_in_time(part, product_outage_began, notice)
}
