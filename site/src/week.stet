// One game, from Monday morning to Sunday night.
import json { Json }
import ./compass { Heading, Point }
import ./food { Food }
import ./fridge { Fridge }
import ./item { Day, Item, days_in_week }
import ./night { Outcome }
import ./shopping { Household, Purchase }

pub const day_names = ["Monday", "Tuesday", "Wednesday", "Thursday", "Friday", "Saturday", "Sunday"]

// Only this file can change a Week, so food can age only in `close_door`.
pub type Week {
  pub readonly household: Household,
  pub readonly seed: u32,
  pub readonly fridge: Fridge,
  pub readonly nights: List<List<Outcome>>,
}
  claim @nights.size <= days_in_week
  claim every method except [close_door] { is_only_rearranged(old self, self) }

pub Week is Json

spec fn is_only_rearranged(before: Week, after: Week) -> Bool {
  after.nights == before.nights and every food: Food {
    after.fridge.items.get(food).map(it => (it.age, it.due))
      == before.fridge.items.get(food).map(it => (it.age, it.due))
  }
}

pub fn Week.new(household: Household, seed: u32) -> Week {
  purchases = shopping.plan(household, seed)
  var fridge = shopping.messy_shelf(purchases, seed)
  for item in shopping.delivery(purchases, 0) { _ = fridge.put(item) }
  Week { household, seed, fridge, nights: [] }
}

pub fn Week.is_over(self) -> Bool { @nights.size == days_in_week }
pub fn Week.today(self) -> Day { min(@nights.size, days_in_week - 1) }
fn Week.plan(self) -> List<Purchase> { shopping.plan(@household, @seed) }

// What's planned for each night, less any food that was lost before its night came.
pub fn Week.dinners(self) -> List<List<Food>> {
  purchases = @plan()
  List.filled_by(days_in_week, day => {
    earlier = @nights[..min(day, @nights.size)].flat_map(outcomes => outcomes)
    lost = earlier.filter(it => it.is_lost()).map(it => it.food)
    purchases.filter(it => it.due == day and not lost.has(it.food)).map(it => it.food)
  })
}

// Does nothing if there's no room there, or the week is over.
pub fn Week.move(edit self, food: Food, center: Point, heading: Heading) {
  spec before = (old @fridge).items
  claim every other: Food {
    other == food or @fridge.items.get(other) == before.get(other)
  }

  claim @fridge.items.get(food).map(it => (it.age, it.due))
    == before.get(food).map(it => (it.age, it.due))
  claim identical(self, Week { ..old self, fridge: @fridge })
  claim if before.get(food) is some(item) {
    wanted = Item { ..item, center, heading }
    is_allowed = not @is_over() and (old @fridge).has_room_for(wanted)
    @fridge.items.get(food) == if is_allowed { wanted } else { item }
  }

  if @is_over() { return }
  moved = Item { ..(@fridge.items.get(food) else return), center, heading }
  _ = @fridge.put(moved)
}

pub fn Week.close_door(edit self) {
  spec evening = old self
  claim if evening.is_over() {
    identical(self, evening)
  } else {
    night.follows_overnight(evening.fridge, @fridge, evening.today())
      and @nights.last() is some(report)
      and @nights == evening.nights + [report]
      and night.is_true_report(report, evening.fridge, @fridge, evening.today())
  }

  if @is_over() { return }
  today = @today()
  var morning = night.morning_after(@fridge, today)
  if Day.of(today + 1) is some(tomorrow) {
    for item in shopping.delivery(@plan(), tomorrow) {
      invariant night.follows_overnight(@fridge, morning, today)

      if not @fridge.items.has(item.food) { _ = morning.put(item) }
    }
  }

  @nights.push(night.outcomes(@fridge, today))
  @fridge = morning
}
