// Why silence can't rescue a second.
part of status

// A second that spends the budget still does if any of the components go silent, with their outages
// and the product's left as they were.
pub proof fn silence_rescues_nothing(
  heard: [Part],
  silenced: [Part],
  needed: Int,
  began: Second?,
  notice: Size,
) {
  require 1 <= needed <= heard.size, silenced.size == heard.size
  require every part in heard {
    if part.condition.health is :down { part.condition.outage_began is not none }
  }

  require every i, part in heard {
    silenced[i] == part
      or silenced[i] == Part { ..part, condition: Condition { ..part.condition, health: :unknown } }
  }

  spec before = Condition { health: product_health(heard, needed), outage_began: began }
  spec after = Condition { health: product_health(silenced, needed), outage_began: began }
  claim if status(heard, needed, before, notice) is :down | :unknown {
    status(silenced, needed, after, notice) is :down | :unknown
  }

  prove silenced.count(part => came_in_time(part, began, notice))
    == heard.count(part => came_in_time(part, began, notice))
  prove silenced.count(part => is_failing(part, began, notice))
    == heard.count(part => is_failing(part, began, notice))
  prove heard.count(
    part => part.condition.health is :down and not came_in_time(part, began, notice)
  ) <= heard.count(part => is_failing(part, began, notice))
  prove silenced.count(part => part.condition.health is :up)
    <= heard.count(part => part.condition.health is :up)
}
