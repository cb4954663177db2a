// One game, from Monday morning to Sunday night.
import json { Json }
import ./compass { Heading, Point }
import ./facing
import ./food { Food }
import ./fridge { Fridge, has_same_food }
import ./item { Day, Item, days_in_week }
import ./night { Outcome }
import ./shopping { Household, Purchase }
import ./sight

pub const day_names = ["Monday", "Tuesday", "Wednesday", "Thursday", "Friday", "Saturday", "Sunday"]

// Only this file can change a Week, so food can age only in `close_door`.
pub type Week {
  pub readonly household: Household,
  pub readonly seed: u32,
  pub readonly fridge: Fridge,
  pub readonly nights: List<List<Outcome>>,
  // The days on which a plan was shown.
  pub readonly helped: List<Day> = [],
}
  claim @nights.size <= days_in_week
  claim every method except [close_door] { is_only_rearranged(old self, self) }
  claim every method {
    if (old self).matches_shopping_list() { @matches_shopping_list() }
  }
  claim every method except [mark_helped] { @helped == (old self).helped }

pub Week is Json

spec fn is_only_rearranged(before: Week, after: Week) -> Bool {
  after.nights == before.nights and has_same_food(before.fridge, after.fridge)
}

// All the food in the house has been bought by today, and is due on the night that the list gives.
// This isn't a claim of the type, since then a change to the shop would make every save unreadable.
spec fn Week.matches_shopping_list(self) -> Bool {
  every food, item in @fridge.items {
    any it in @shopping_list() {
      it.food == food and it.due == item.due and (it.arrives else 0) <= @today()
    }
  }
}

spec fn Week.has_todays_shopping(self) -> Bool {
  every it in @shopping_list() {
    if it.arrives == @today() {
      @fridge.items.get(it.food) is some(item) and item.age == 0 and not item.is_shelved()
    }
  }
}

pub fn Week.new(household: Household, seed: u32) -> Week {
  claim result.household == household and result.seed == seed and result.nights.is_empty()
  claim result.helped.is_empty()
  claim result.matches_shopping_list() and result.has_todays_shopping()
  claim every _, item in result.fridge.items { item.age == 0 }

  purchases = shopping.list_for(household, seed)
  var fridge = shopping.messy_shelf(purchases, seed)
  shopping.deliver(edit fridge, purchases, 0)
  Week { household, seed, fridge, nights: [] }
}

pub fn Week.is_over(self) -> Bool { @nights.size == days_in_week }

pub fn Week.today(self) -> Day {
  claim if @is_over() { @nights.size == 7 and result == 6 } else { result == @nights.size }

  min(@nights.size, days_in_week - 1)
}

fn Week.shopping_list(self) -> List<Purchase> { shopping.list_for(@household, @seed) }

// What's due on a night. For one that's to come, that's what the shopping list gives, less any food
// that's been lost.
pub fn Week.dinner(self, day: Day) -> List<Food> {
  claim if day == @nights.size {
    (every food in result { @fridge.items.has(food) })
      and every food, item in @fridge.items { result.has(food) == item.is_due(day) }
  }

  claim if @nights.get(day) is some(report) {
    every food: Food {
      result.has(food) == any outcome in report { outcome.food == food and outcome.was_due }
    }
  }

  if @nights.get(day) is some(report) { return report.filter(it => it.was_due).map(it => it.food) }
  if day == @today() {
    return @fridge.items.values().filter(it => it.is_due(day)).map(it => it.food)
  }

  lost = @nights.flat_map(report => report).filter(it => it.is_lost()).map(it => it.food)
  @shopping_list().filter(it => it.due == day and not lost.has(it.food)).map(it => it.food)
}

// Does nothing if there's no room there, or the week is over.
pub fn Week.move(edit self, food: Food, center: Point, heading: Heading) {
  spec before = (old @fridge).items
  claim every other: Food {
    other == food or @fridge.items.get(other) == before.get(other)
  }

  claim identical(self, Week { ..old self, fridge: @fridge })
  claim if before.get(food) is some(item) {
    wanted = Item { ..item, center, heading }
    is_allowed = not @is_over() and (old @fridge).has_room_for(wanted)
    @fridge.items.get(food) == if is_allowed { wanted } else { item }
  }

  if @is_over() { return }
  moved = Item { ..(@fridge.items.get(food) else return), center, heading }
  _ = @fridge.put(moved)
}

// Moves any number of items at once, so they can swap places. Does nothing if `packed` has other
// food, fur or due days, or the week is over.
pub fn Week.repack(edit self, packed: Fridge) {
  claim if not @is_over() and has_same_food(old @fridge, packed) {
    identical(self, Week { ..old self, fridge: packed })
  } else {
    identical(self, old self)
  }

  is_same_food = Food.all.all(food => {
    @fridge.items.get(food).map(it => (it.age, it.due))
      == packed.items.get(food).map(it => (it.age, it.due))
  })

  if is_same_food and not @is_over() { @fridge = packed }
}

// Returns how many items' angles changed. Does nothing if the week is over.
pub fn Week.face_door(edit self) -> Int {
  spec items = (old @fridge).items
  claim identical(self, Week { ..old self, fridge: @fridge })
  claim @fridge == if @is_over() { old @fridge } else { facing.faced(old @fridge) }
  claim result == items.values().count(it => @fridge.items.get(it.food)?.heading != it.heading)

  // Nothing slides or leaves the shelf, and food that's in sight or in a bag is left as it was.
  claim every food, item in items {
    @fridge.items.get(food) is some(after)
      and after.center == item.center
      and after.is_shelved() == item.is_shelved()
      and (after == item
        or (item.is_shelved() and not sight.is_seen(item, (old @fridge).shelved())))
  }

  if @is_over() { return 0 }
  before = copy @fridge
  @repack(facing.faced(before))
  before.items.values().count(item => @fridge.items.get(item.food) != item)
}

pub fn Week.mark_helped(edit self) {
  claim identical(self, Week { ..old self, helped: @helped })
  claim @helped == if (old @helped).has(@today()) { old @helped } else { old @helped + [@today()] }

  if not @helped.has(@today()) { @helped.push(@today()) }
}

pub fn Week.is_helped(self) -> Bool { not @helped.is_empty() }

pub fn Week.close_door(edit self) {
  spec evening = old self
  claim if evening.is_over() {
    identical(self, evening)
  } else {
    night.follows_overnight(evening.fridge, @fridge, evening.today())
      and @nights.last() is some(report)
      and @nights == evening.nights + [report]
      and night.is_true_report(report, evening.fridge, @fridge, evening.today())
  }

  claim @household == evening.household and @seed == evening.seed

  // Whatever is new in the morning is that day's shopping, and none of it goes missing.
  claim every food, item in @fridge.items {
    evening.fridge.items.has(food)
      or (item.age == 0
        and not item.is_shelved()
        and @shopping_list().has(Purchase { food, arrives: @today(), due: item.due }))
  }

  claim if evening.matches_shopping_list() and not @is_over() { @has_todays_shopping() }

  if @is_over() { return }
  today = @today()
  var morning = night.morning_after(@fridge, today)
  if Day.of(today + 1) is some(tomorrow) {
    // This leaves out some of tomorrow's shopping only in a save that was edited by hand.
    purchases = @shopping_list()
    proof shopping.fewer_still_fit(purchases, tomorrow, it => not @fridge.items.has(it.food))
    shopping.deliver(edit morning, purchases.filter(it => not @fridge.items.has(it.food)), tomorrow)
  }

  @nights.push(night.outcomes(@fridge, today))
  @fridge = morning
}
