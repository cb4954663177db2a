// A week starts with full marks, and each slip takes some away.
import ./fridge { Fridge }
import ./item { Day, Item, walking_age }
import ./lane
import ./night { Outcome }
import ./sight

pub const full_marks = 100
pub const fur_cost = 2
pub const missed_dinner_cost = 5
pub const loss_cost = 10

pub fn cost(outcome: Outcome) -> Int {
  (if outcome.grew_fur() { fur_cost } else { 0 })
    + (if outcome.is_missed_dinner() { missed_dinner_cost } else { 0 })
    + (if outcome.is_lost() { loss_cost } else { 0 })
}

// What an item on the shelf will cost, for Hint and the search, which have their own quick ways to
// tell how it stands. The night checks their answers, so `cost` and `penalty` mustn't use this.
pub fn quick_price(item: Item, is_due: Bool, is_seen: Bool, is_stuck: Bool) -> Int {
  if is_seen {
    return if is_stuck { missed_dinner_cost } else { 0 }
  }

  fur_cost
    + (if is_due { missed_dinner_cost } else { 0 })
    + (if item.age + 1 == walking_age { loss_cost } else { 0 })
}

// What the rules charge for an item, going by the shelf as the door closes and not by any report.
pub spec fn penalty(item: Item, shelved: [Item], today: Day) -> Int {
  if_missed = if item.is_due(today) { 5 } else { 0 }
  if not item.is_shelved() { return 10 + if_missed }
  if not sight.is_seen(item, shelved) {
    return 2 + if_missed + (if item.age == 2 { 10 } else { 0 })
  }

  if lane.touches_nothing_on_way_out(item, shelved) { 0 } else { if_missed }
}

pub proof fn charges_for_what_happened(
  report: [Outcome],
  evening: Fridge,
  morning: Fridge,
  today: Day,
) {
  require night.follows_overnight(evening, morning, today)
  require night.is_true_report(report, evening, morning, today)

  claim every i, item in evening.items.values() {
    cost(report[i]) == penalty(item, evening.shelved(), today)
  }
}

// What closing the door on this fridge would cost.
pub fn at_stake(fridge: Fridge, today: Day) -> Int {
  claim result == fridge.items.values().sum(item => penalty(item, fridge.shelved(), today))

  night.outcomes(fridge, today).sum(cost)
}

pub fn after(nights: [List<Outcome>]) -> Int {
  claim result == max(0, 100 - nights.sum(report => report.sum(cost)))
  claim 0 <= result <= 100
  claim (result == 100) == every report in nights {
    every outcome in report { cost(outcome) == 0 }
  }

  max(0, full_marks - nights.sum(outcomes => outcomes.sum(cost)))
}

pub table stars(points: Int) -> Int {
  100     => 3
  80..=99 => 2
  50..=79 => 1
  else    => 0
}

claim every points in 0..=100 {
  stars(points) == [50, 80, 100].count(needed => points >= needed)
}
