// Where a straight trip first meets a convex shape. Sight lines and sliding food both come down to
// this. It uses whole numbers and fractions, so no rounding can let a line slip through a corner.

// This limit keeps the product of any two numbers here within an Int.
const widest_gap = 1_000_000_000

pub type Width = Int where -widest_gap <= it <= widest_gap

// How far along a trip something is, from none of the way to all of it.
pub data Fraction { part: Int, whole: Int } where 0 <= part <= whole and 0 < whole <= 2 * widest_gap

pub fn Fraction.is_before(self, other: Fraction) -> Bool {
  @part * other.whole < other.part * @whole
}

pub fn Fraction.to_float(self) -> F64 { F64(@part) / F64(@whole) }

// How far outside one face of the shape a trip is at each end. At zero or less, it's inside.
pub data Gap { start: Width, end: Width }

pub spec fn is_closed(gap: Gap, at: Fraction) -> Bool {
  gap.start * (at.whole - at.part) + gap.end * at.part <= 0
}

pub spec fn is_inside(gaps: [Gap], at: Fraction) -> Bool {
  every gap in gaps { is_closed(gap, at) }
}

// A part of a trip, with its ends. It's empty if it ends before it starts.
data Stretch {
  from: Fraction = Fraction { part: 0, whole: 1 },
  to: Fraction = Fraction { part: 1, whole: 1 },
}

spec fn Stretch.has(self, at: Fraction) -> Bool {
  not at.is_before(@from) and not @to.is_before(at)
}

fn Gap.closed_stretch(self) -> Stretch? {
  claim every at: Fraction {
    is_closed(self, at) == (result is some(stretch) and stretch.has(at))
  }

  match (@start > 0, @end > 0) {
    (true, true) => none
    (true, false) => Stretch { from: Fraction { part: @start, whole: @start - @end } }
    (false, true) => Stretch { to: Fraction { part: -@start, whole: @end - @start } }
    (false, false) => Stretch {}
  }
}

fn in_order(a: Fraction, b: Fraction) -> (Fraction, Fraction) {
  claim every at: Fraction {
    result.0.is_before(at) == (a.is_before(at) or b.is_before(at))
      and at.is_before(result.1) == (at.is_before(a) or at.is_before(b))
  }

  if b.is_before(a) { (b, a) } else { (a, b) }
}

fn Stretch.shared_with(self, other: Stretch) -> Stretch {
  claim every at: Fraction { result.has(at) == (@has(at) and other.has(at)) }

  Stretch { from: in_order(@from, other.from).1, to: in_order(@to, other.to).0 }
}

// The first point of the trip that's inside every face at once, if there is one.
pub fn first_contact(gaps: [Gap]) -> Fraction? {
  claim if result is some(contact) { is_inside(gaps, contact) }
  claim every at: Fraction {
    if is_inside(gaps, at) { result is some(contact) and not at.is_before(contact) }
  }

  var inside = Stretch {}
  for i, gap in gaps {
    invariant every at: Fraction { inside.has(at) == is_inside(gaps[..i], at) }

    inside = inside.shared_with(try gap.closed_stretch())
  }

  inside.first()
}

fn Stretch.first(self) -> Fraction? {
  claim if result is some(first) { @has(first) }
  claim every at: Fraction {
    if @has(at) { result == @from }
  }

  if @to.is_before(@from) { none } else { @from }
}
