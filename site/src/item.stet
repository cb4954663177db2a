// One jar, carton or tub, and the surfaces that it can stand on.
import json { Json }
import ./compass { Heading, Point, unit }
import ./food { Food }
import ./footprint { Footprint }

pub const days_in_week = 7
pub type Day = Int where 0 <= it < days_in_week

// Food ages a step at a time, and each step shows as more fur. At this age it walks out.
pub const walking_age = 3
pub type Age = Int where 0 <= it < walking_age

// Its label faces along its heading. It has no `due` day if it keeps beyond this week.
pub data Item {
  key food: Food,
  center: Point,
  heading: Heading = 0,
  due: Day? = none,
  age: Age = 0,
}

pub Item is Json

pub fn Item.footprint(self) -> Footprint {
  Footprint { outline: @food.pack.outline, center: @center, heading: @heading }
}

// Food that missed its night is still wanted on the next.
pub fn Item.is_due(self, today: Day) -> Bool { @due is some(day) and day <= today }

pub proof fn is_due_from_its_night_on(item: Item, today: Day, later: Day) {
  claim item.is_due(today) == any night in 0..=today { item.due == night }

  // However often a dinner is missed, it's never given up on.
  claim if item.is_due(today) and today <= later { item.is_due(later) }
}

pub data Surface { left: i16, right: i16, back: i16, front: i16 }

pub const shelf = Surface { left: 0, right: 600, back: 0, front: 340 }
pub const left_bag = Surface { left: 0, right: 250, back: 540, front: 726 }
pub const right_bag = Surface { left: 350, right: 600, back: 540, front: 726 }

pub fn Surface.width(self) -> Int { Int(@right) - @left }
pub fn Surface.depth(self) -> Int { Int(@front) - @back }

pub fn Surface.holds(self, patch: Footprint) -> Bool {
  (sideways, lengthways) = (patch.reach(compass.leftward), patch.reach(compass.doorward))
  Int(@left) * unit + sideways <= patch.center.x * unit <= Int(@right) * unit - sideways
    and Int(@back) * unit + lengthways <= patch.center.y * unit <= Int(@front) * unit - lengthways
}

pub proof fn nothing_overhangs(surface: Surface, patch: Footprint, point: Point) {
  claim if surface.holds(patch) and patch.covers(point) {
    surface.left <= point.x <= surface.right and surface.back <= point.y <= surface.front
  }
}

pub fn Item.is_shelved(self) -> Bool { shelf.holds(@footprint()) }

pub fn Item.is_supported(self) -> Bool {
  @is_shelved() or left_bag.holds(@footprint()) or right_bag.holds(@footprint())
}
