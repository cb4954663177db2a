// What a hungry person sees on opening the door.
import ./evening
import ./game
import ./hand
import ./item { shelf }
import ./packet { Packet }
import ./perspective { level, wall }
import ./preview
import ./shapes { Vector, points }

const ceiling = 225
const back_left = Vector {}
const back_right = Vector { x: F64(shelf.right) }
const front_left = Vector { y: F64(shelf.front) }
const front_right = back_right + front_left
const corners = [back_left, back_right, front_right, front_left]

pub view Doorway() {
  live items =
    perspective.back_to_front(preview.statuses.map(it => it.item).filter(it => it.is_shelved()))

  <svg id="doorway" viewBox="-318 -108 636 268" role="img" aria-label="The shelf from the door">
    <Interior/>
    for i, item in @items {
      <Packet
        item={item}
        painted_before={@items[..i]}
        is_chosen={hand.chosen == item.food}
        on.click={hand.choose(item.food)}
      />
    }
    if game.is_closing or evening.shows_report { <Doors/> }
  </svg>
}

view Doors() {
  for side in [-1, 1] {
    <g transform="scale({side} 1)">
      <g class="door">
        <path class="casing" d="M0-108H294a24 24 0 0 1 24 24V136a24 24 0 0 1-24 24H0Z"/>
        <rect class="handle" x="22" y="-50" width="16" height="150" rx="8"/>
      </g>
    </g>
  }
}

view Interior() {
  <defs>
    <radialGradient id="glow" cy="0.1" r="0.75">
      <stop stop-color="#fff3bd" stop-opacity="0.95"/>
      <stop offset="1" stop-color="#fff3bd" stop-opacity="0"/>
    </radialGradient>
    <linearGradient id="roundness">
      <stop stop-color="#10202c" stop-opacity="0.28"/>
      <stop offset="0.2" stop-color="#10202c" stop-opacity="0"/>
      <stop offset="0.3" stop-color="#fff" stop-opacity="0.25"/>
      <stop offset="0.55" stop-color="#fff" stop-opacity="0"/>
      <stop offset="1" stop-color="#10202c" stop-opacity="0.32"/>
    </linearGradient>
  </defs>
  <rect class="casing" x="-318" y="-108" width="636" height="268" rx="24"/>
  <rect class="liner" x="-306" y="-96" width="612" height="244" rx="12"/>
  <polygon class="side" points={points(wall([front_left, front_right], 0, ceiling))}/>
  <polygon class="back" points={points(wall([back_left, back_right], 0, ceiling))}/>
  <polygon class="ceiling" points={points(level(corners, ceiling))}/>
  <polygon class="floor" points={points(level(corners, 0))}/>
  for x in 10..Int(shelf.right) by 20 {
    start = Vector { x: F64(x) }
    <polyline class="rib" points={points(level([start, start + front_left], 0))}/>
  }
  <polygon fill="url(#glow)" points={points(wall([front_left, front_right], 0, ceiling))}/>
  <ellipse class="bulb" cy="-68" rx="46" ry="9"/>
}
