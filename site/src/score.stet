// A week starts with full marks, and each slip takes some away.
import ./night { Outcome }

pub const full_marks = 100
pub const fur_cost = 2
pub const missed_dinner_cost = 5
pub const loss_cost = 10

pub fn cost(outcome: Outcome) -> Int {
  (if outcome.grew_fur() { fur_cost } else { 0 })
    + (if outcome.is_missed_dinner() { missed_dinner_cost } else { 0 })
    + (if outcome.is_lost() { loss_cost } else { 0 })
}

pub fn after(nights: [List<Outcome>]) -> Int {
  max(0, full_marks - nights.sum(outcomes => outcomes.sum(cost)))
}

pub table stars(points: Int) -> Int {
  100     => 3
  80..=99 => 2
  50..=79 => 1
  else    => 0
}
