// Fur, for both pictures. After one night it's stubble, and after two it looks back.
import random
import ./item { Item }
import ./shapes { Vector }

pub const eye_size = 8.0

pub view Fur(item: Item, outline: [Vector], face: Vector, scale: F64 = 1.0) {
  if item.age == 0 { return }

  length = (if item.age == 1 { 9.0 } else { 17.0 }) * scale

  <g class="fur" stroke-width={2.4 * scale}>
    <polygon points={shapes.points(outline)} fill-opacity={0.14 * F64(item.age)}/>
    <path class="undercoat" d={hairs(outline, length, spacing: 3.5 * scale, seed: 1)}/>
    <path class="topcoat" d={hairs(outline, length * 0.8, spacing: 4.5 * scale, seed: 2)}/>
    if item.age > 1 {
      <g transform="translate({face.svg()}) scale({scale})">
        for x in [-9, 9] {
          <g class="eye">
            <circle cx={x} r={eye_size}/><circle class="pupil" cx={x} cy="2" r="3.5"/>
          </g>
        }
      </g>
    }
  </g>
}

// The seed is fixed, so that the coat doesn't shimmer as the item is dragged.
fn hairs(outline: [Vector], length: F64, spacing: F64, seed: Int) -> Text {
  var rng = random.new(seed), path = "", next = 0.0
  for edge in shapes.edges(outline) {
    run = edge.to - edge.from
    while next < run.length() {
      outward = run.angle() - 90.0 + 70.0 * (rng.float() - 0.5)
      hair = Vector.toward(outward) * length * (0.7 + 0.6 * rng.float())
      bend = Vector.toward(outward + 30.0) * length * 0.5
      root = edge.from + run * (next / run.length()) - hair * 0.3
      path.add("M{root.svg()}q{bend.svg()} {hair.svg()}")
      next += spacing
    }

    next -= run.length()
  }

  path
}
