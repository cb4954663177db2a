// The patch of shelf that something stands on. It's described by how far it reaches along each
// heading, which gives a box its four sides, and a jar 24.
import ./compass { Heading, Point, notches, unit }
import ./crossing { Fraction, Gap }

pub type Length = Int where 1 <= it <= 1000
pub type Outline = round(radius: Length) | box(half_width: Length, half_depth: Length)
pub data Footprint { outline: Outline, center: Point, heading: Heading }

// How far it reaches from its center along a heading, in thousandths of a millimeter.
pub fn Footprint.reach(self, toward: Heading) -> Int {
  claim 0 <= result <= 2000 * unit
  claim if @outline is :round(radius) { result == radius * unit }
  claim if @outline is :box(half_width, half_depth) {
    match (toward - @heading).floor_mod(notches / 2) {
      0 => result == half_depth * unit
      6 => result == half_width * unit
      else => result > min(half_width, half_depth) * unit
    }
  }

  match @outline {
    :round(radius) => radius * unit
    :box(half_width, half_depth) => {
      own = compass.direction(compass.turned(toward, -@heading))
      half_width * own.x.abs() + half_depth * own.y.abs()
    }
  }
}

pub fn Footprint.covers(self, point: Point) -> Bool {
  for side in 0..notches {
    if (point.along(side) - @center.along(side)).abs() > @reach(side) { return false }
  }

  true
}

// Whether all of `other` lies further along a heading than all of this does.
pub fn Footprint.is_short_of(self, other: Footprint, side: Heading) -> Bool {
  @center.along(side) + @reach(side) < other.center.along(side) - other.reach(side)
}

pub spec fn are_apart(a: Footprint, b: Footprint) -> Bool {
  any side in 0..notches { a.is_short_of(b, side) or b.is_short_of(a, side) }
}

pub fn Footprint.is_apart_from(self, other: Footprint) -> Bool {
  claim result == are_apart(self, other)

  for side in 0..notches {
    if @is_short_of(other, side) or other.is_short_of(self, side) { return true }
  }

  false
}

pub proof fn apart_footprints_share_no_point(a: Footprint, b: Footprint, point: Point) {
  claim if are_apart(a, b) { not (a.covers(point) and b.covers(point)) }
}

// The gap on one side of `other`, as this slides in a straight line to `end`.
fn Footprint.sliding_gap(self, end: Point, other: Footprint, side: Heading) -> Gap {
  touching = other.center.along(side) + other.reach(side) + @reach(side)
  Gap { start: @center.along(side) - touching, end: end.along(side) - touching }
}

// Whether the two touch at one moment of the slide, with no gap left on any side.
pub spec fn touches_on_slide(
  slider: Footprint,
  end: Point,
  other: Footprint,
  at: Fraction,
) -> Bool {
  every side in 0..notches {
    slider.center.along(side) * (at.whole - at.part) + end.along(side) * at.part
      <= (other.center.along(side) + other.reach(side) + slider.reach(side)) * at.whole
  }
}

pub fn Footprint.slides_past(self, other: Footprint, end: Point) -> Bool {
  claim result == every at: Fraction { not touches_on_slide(self, end, other, at) }

  gaps = List.filled_by(notches, side => @sliding_gap(end, other, side))
  crossing.first_contact(gaps) is none
}

// Whether one point of a line is within the footprint.
pub spec fn Footprint.is_under_line(self, start: Point, end: Point, at: Fraction) -> Bool {
  every side in 0..notches {
    start.along(side) * (at.whole - at.part) + end.along(side) * at.part
      <= (@center.along(side) + @reach(side)) * at.whole
  }
}

pub fn Footprint.line_gaps(self, start: Point, end: Point) -> List<Gap> {
  claim every at: Fraction {
    crossing.is_inside(result, at) == @is_under_line(start, end, at)
  }

  List.filled_by(notches, side => {
    edge = @center.along(side) + @reach(side)
    Gap { start: start.along(side) - edge, end: end.along(side) - edge }
  })
}
