// What happens once the door is closed. All food is judged as it stood at that moment, so taking
// one dinner out doesn't save whatever was behind it.
import json { Json }
import ./food { Food }
import ./fridge { Fridge }
import ./item { Age, Day, Item, walking_age }
import ./lane
import ./sight

pub type Fate = kept | eaten | aged | walked_out | left_out

// `age` is the food's age before the night.
pub data Outcome { key food: Food, age: Age, was_due: Bool, fate: Fate }
pub Outcome is Json

pub fn Outcome.is_missed_dinner(self) -> Bool { @was_due and @fate != :eaten }
pub fn Outcome.grew_fur(self) -> Bool { @fate is :aged | :walked_out }
pub fn Outcome.is_lost(self) -> Bool { @fate is :walked_out | :left_out }

pub fn fate(item: Item, shelved: [Item], today: Day) -> Fate {
  spec is_seen = sight.is_seen(item, shelved)
  claim (result == :left_out) == not item.is_shelved()
  claim (result == :eaten)
    == (item.is_shelved()
      and item.is_due(today)
      and is_seen
      and lane.touches_nothing_on_way_out(item, shelved))
  claim (result is :aged | :walked_out) == (item.is_shelved() and not is_seen)
  claim (result == :walked_out) == (item.is_shelved() and not is_seen and item.age == 2)

  if not item.is_shelved() { return :left_out }
  if not sight.is_seen(item, shelved) {
    return if item.age + 1 == walking_age { :walked_out } else { :aged }
  }

  if item.is_due(today) and lane.is_clear(item, shelved) { :eaten } else { :kept }
}

// A report has one line for each item, and what it says can be seen in the fridge next morning.
pub spec fn is_true_report(
  report: [Outcome],
  evening: Fridge,
  morning: Fridge,
  today: Day,
) -> Bool {
  report.size == evening.items.size and every i, item in evening.items.values() {
    next = morning.items.get(item.food)
    is_seen = sight.is_seen(item, evening.shelved())
    (report[i].food, report[i].age, report[i].was_due) == (item.food, item.age, item.is_due(today))
      and match report[i].fate {
        :kept => next == item
        :aged => next?.age == item.age + 1
        :eaten => next is none and item.is_shelved() and is_seen
        :walked_out => next is none and item.is_shelved() and not is_seen
        :left_out => next is none and not item.is_shelved()
      }
  }
}

pub fn outcomes(fridge: Fridge, today: Day) -> List<Outcome> {
  claim every morning: Fridge {
    if follows_overnight(fridge, morning, today) { is_true_report(result, fridge, morning, today) }
  }

  shelved = fridge.shelved()
  fridge.items.values().map(item => Outcome {
    food: item.food,
    age: item.age,
    was_due: item.is_due(today),
    fate: fate(item, shelved, today),
  })
}

pub spec fn follows_overnight(evening: Fridge, morning: Fridge, today: Day) -> Bool {
  shelved = evening.shelved()
  every food, item in evening.items {
    next = morning.items.get(food)
    if not item.is_shelved() {
      next is none
    } else if not sight.is_seen(item, shelved) {
      // Hidden food ages exactly one step, and leaves only on its third.
      if item.age + 1 == 3 { next is none } else { next == Item { ..item, age: item.age + 1 } }
    } else if item.is_due(today) and lane.touches_nothing_on_way_out(item, shelved) {
      next is none
    } else {
      // Food in sight never grows fur, and is never lost.
      next == item
    }
  }
}

pub fn morning_after(fridge: Fridge, today: Day) -> Fridge {
  claim follows_overnight(fridge, result, today)
  claim every food, _ in result.items { fridge.items.has(food) }

  shelved = fridge.shelved()
  fridge.with_ages(item => age_after(item, fate(item, shelved, today)))
}

fn age_after(item: Item, its_fate: Fate) -> Age? {
  match its_fate {
    :kept => item.age
    :aged => item.age + 1
    :eaten | :walked_out | :left_out => none
  }
}
