// Short ways for tests to play by plans, without the page.
import ./fridge { Fridge }
import ./item { Day }
import ./plan { Plan }
import ./search { Search }
import ./shopping { Household }
import ./week { Week }

pub fn plan_for(fridge: Fridge, today: Day) -> Plan? {
  var search = Search(fridge, today)
  while not search.is_done() { search = search.after_round() }
  search.best
}

// A week after so many nights of following each plan and doing nothing else.
pub fn played_by_plans(household: Household, seed: u32, nights: Int) -> Week {
  var week = Week(household, seed)
  for _ in 0..nights {
    if plan_for(week.fridge, week.today()) is some(plan) { week.repack(plan.packed) }
    week.close_door()
  }

  week
}
