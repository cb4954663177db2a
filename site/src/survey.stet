// How each item stands with the rules. Everything that the page shows is drawn from this.
import ./food { Food }
import ./fridge { Fridge }
import ./item { Day, Item, days_in_week }
import ./lane
import ./night
import ./sight { Line }

// An item in a bag has no lines, and nothing in its way.
pub data Status {
  item: Item,
  is_due: Bool,
  is_seen: Bool = false,
  lines: List<Line> = [],
  in_the_way: List<Food> = [],
}

// What the player is told of an item is what the night will do to it.
pub spec fn Status.foretells(self, fate: night.Fate) -> Bool {
  @is_hidden() == (fate is :aged | :walked_out)
    and @is_seen == (fate is :kept | :eaten)
    and @is_fine() == (fate == if @is_due { :eaten } else { :kept })
}

pub fn statuses(fridge: Fridge, today: Day) -> List<Status> {
  claim result.map(status => status.item) == fridge.items.values()
  claim every status in result {
    status.is_due == status.item.is_due(today)
      and status.foretells(night.fate(status.item, fridge.shelved(), today))
  }

  // Food that's called seen never grows fur, and a dinner that's called fine is never missed.
  claim every morning: Fridge {
    if night.follows_overnight(fridge, morning, today) {
      every status in result {
        next = morning.items.get(status.item.food)
        if status.is_due and status.is_fine() {
          next is none
        } else if status.is_seen {
          next == status.item
        }
      }
    }
  }

  shelved = fridge.shelved()
  fridge.items.values().map(item => status_of(item, shelved, today))
}

// How the food stands after the last night, when no dinner is still to come.
pub fn final_statuses(fridge: Fridge) -> List<Status> {
  statuses(fridge, days_in_week - 1)
    .map(status => Status { ..status, is_due: false, in_the_way: [] })
}

fn status_of(item: Item, shelved: [Item], today: Day) -> Status {
  claim result.lines == if item.is_shelved() { sight.lines(item, shelved) } else { [] }
  claim result.is_seen == (result.lines.count(line => line.ending == :reaches) >= 3)
  claim every food: Food {
    result.in_the_way.has(food)
      == (item.is_shelved() and item.is_due(today) and any other in shelved {
        other.food == food and not lane.touches_nothing_on_way_out(item, [other])
      })
  }

  is_due = item.is_due(today)
  if not item.is_shelved() { return Status { item, is_due } }
  Status {
    item,
    is_due,
    is_seen: sight.is_seen(item, shelved),
    lines: sight.lines(item, shelved),
    in_the_way: shelved.filter(other => is_due and lane.is_in_way(other, item)).map(it => it.food),
  }
}

pub fn Status.is_hidden(self) -> Bool { @item.is_shelved() and not @is_seen }
pub fn Status.is_stuck(self) -> Bool { not @in_the_way.is_empty() }
pub fn Status.is_fine(self) -> Bool { @is_seen and not @is_stuck() }

// Such as "hidden behind the milk, and blocked by the jam".
pub fn Status.verdict(self) -> Text {
  claim (result == "still in the bag") == not @item.is_shelved()
  claim (result == "in sight") == (@item.is_shelved() and @is_fine() and not @is_due)
  claim (result == "slides straight out") == (@item.is_shelved() and @is_fine() and @is_due)

  if not @item.is_shelved() { return "still in the bag" }
  blocked = "blocked by {listed(@in_the_way)}"
  if not @is_seen {
    return if @is_stuck() { "{@why_hidden()}, and {blocked}" } else { @why_hidden() }
  }

  if @is_stuck() { blocked } else if @is_due { "slides straight out" } else { "in sight" }
}

fn Status.why_hidden(self) -> Text {
  if @lines.count(line => line.ending != :turned_away) < sight.lines_needed { return "turned away" }
  "hidden behind {listed(@screens())}"
}

// The foods that stop any of this one's sight lines.
pub fn Status.screens(self) -> List<Food> {
  var found = List<Food>()
  for line in @lines {
    if line.ending is :blocked(food, _) and not found.has(food) { found.push(food) }
  }

  found
}

// Such as "the milk, jam and butter".
pub fn listed(foods: [Food]) -> Text {
  var names = foods.map(food => food.name)
  last = names.pop() else return "nothing"
  if names.is_empty() { "the {last}" } else { "the {names.join(", ")} and {last}" }
}
