// How each item stands with the rules. Everything that the page shows is drawn from this.
import ./food { Food }
import ./fridge { Fridge }
import ./item { Day, Item }
import ./lane
import ./sight { Line }

// An item in a bag has no lines, and nothing in its way.
pub data Status {
  item: Item,
  is_due: Bool,
  is_seen: Bool = false,
  lines: List<Line> = [],
  in_the_way: List<Food> = [],
}

pub fn statuses(fridge: Fridge, today: Day) -> List<Status> {
  shelved = fridge.shelved()
  fridge.items.values().map(item => status_of(item, shelved, today))
}

fn status_of(item: Item, shelved: [Item], today: Day) -> Status {
  is_due = item.is_due(today)
  if not item.is_shelved() { return Status { item, is_due } }
  Status {
    item,
    is_due,
    is_seen: sight.is_seen(item, shelved),
    lines: sight.lines(item, shelved),
    in_the_way: shelved.filter(other => is_due and lane.is_in_way(other, item)).map(it => it.food),
  }
}

pub fn Status.is_hidden(self) -> Bool { @item.is_shelved() and not @is_seen }
pub fn Status.is_stuck(self) -> Bool { not @in_the_way.is_empty() }
pub fn Status.is_fine(self) -> Bool { @is_seen and not @is_stuck() }

// Such as "hidden behind the milk, and blocked by the jam".
pub fn Status.verdict(self) -> Text {
  if not @item.is_shelved() { return "still in the bag" }
  blocked = "blocked by {listed(@in_the_way)}"
  if not @is_seen {
    return if @is_stuck() { "{@why_hidden()}, and {blocked}" } else { @why_hidden() }
  }

  if @is_stuck() { blocked } else if @is_due { "slides straight out" } else { "in sight" }
}

fn Status.why_hidden(self) -> Text {
  if @lines.count(line => line.ending != :turned_away) < sight.lines_needed { return "turned away" }
  "hidden behind {listed(@screens())}"
}

// The foods that stop any of this one's sight lines.
pub fn Status.screens(self) -> List<Food> {
  var found = List<Food>()
  for line in @lines {
    if line.ending is :blocked(food, _) and not found.has(food) { found.push(food) }
  }

  found
}

// Such as "the milk, jam and butter".
pub fn listed(foods: [Food]) -> Text {
  var names = foods.map(food => food.name)
  last = names.pop() else return "nothing"
  if names.is_empty() { "the {last}" } else { "the {names.join(", ")} and {last}" }
}
