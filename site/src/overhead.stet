// The shelf from above, with the sight lines and the shopping bags.
import ./game
import ./item { Surface, left_bag, right_bag, shelf }
import ./piece { Piece }
import ./shapes { Vector, eye, points }
import ./sight { Line }
import ./survey { Status }

const frame = Surface { left: -34, right: 634, back: -34, front: 738 }

pub view Overhead() {
  live shelved = game.statuses.filter(status => status.item.is_shelved())

  <svg
    id="overhead"
    viewBox="{frame.left} {frame.back} {frame.width()} {frame.depth()}"
    role="group"
    aria-label="The shelf from above"
  >
    <Cabinet/>
    <Bag bag={left_bag}/>
    <Bag bag={right_bag}/>
    <g class="shadows" clip-path="url(#shelf-edge)">
      for status in @shelved key status.item.food {
        <polygon points={points(shapes.shadow(status.item))}/>
      }
    </g>
    for status in @shelved key status.item.food {
      if status.is_due { <Lane status={status}/> }
    }
    for status in game.statuses key status.item.food { <Piece status={status}/> }
    for status in @shelved key status.item.food {
      <g class="lines" data-food={status.item.food.name}>
        for i, line in status.lines key i { <SightLine line={line}/> }
      </g>
    }
    <Onlooker/>
  </svg>
}

view Cabinet() {
  <defs>
    <clipPath id="shelf-edge"><rect width={shelf.right} height={shelf.front}/></clipPath>
    <linearGradient id="spill" x2="0" y2="1">
      <stop stop-color="#ffefb8" stop-opacity="0.42"/>
      <stop offset="1" stop-color="#ffefb8" stop-opacity="0.04"/>
    </linearGradient>
    <pattern id="ribs" width="20" height="20" patternUnits="userSpaceOnUse">
      <path class="rib" d="M10 0V20"/>
    </pattern>
  </defs>
  <polygon fill="url(#spill)" points="0,{shelf.front} {shelf.right},{shelf.front} {eye.svg()}"/>
  <path class="casing" d="M-28 346V4a32 32 0 0 1 32-32H596a32 32 0 0 1 32 32V346Z"/>
  <path class="liner" d="M-9 346V0a9 9 0 0 1 9-9H600a9 9 0 0 1 9 9V346Z"/>
  <rect class="glass" width={shelf.right} height={shelf.front}/>
  <rect fill="url(#ribs)" width={shelf.right} height={shelf.front}/>
}

view Bag(bag: Surface) {
  <g class="bag" transform="translate({bag.left} {bag.back})" aria-hidden="true">
    <rect x="-3" y="-3" width={bag.width() + 6} height={bag.depth() + 6} rx="8"/>
    <path d="M0 0l20 20H{bag.width() - 20}l20-20m-20 20V{bag.depth() - 20}l20 20m-20-20H20l-20 20m20-20V20"/>
  </g>
}

// The strip of shelf that tonight's food sweeps on its way out.
view Lane(status: Status) {
  live rim = shapes.rim(status.item)
  live left = @rim.min_by(corner => corner.x) else Vector {}
  live right = @rim.max_by(corner => corner.x) else Vector {}

  <g class="lane" class.stuck={status.is_stuck()} data-food={status.item.food.name}>
    <path d="M{@left.svg()}V{shelf.front + 30}L{status.item.center.x},{shelf.front + 52}L{@right.x.to_fixed(1)},{shelf.front + 30}L{@right.svg()}"/>
    <text x={status.item.center.x} y={shelf.front + 28} aria-hidden="true">
      if status.is_stuck() { "blocked" } else { "clear" }
    </text>
  </g>
}

// A blocked line is solid as far as it gets, and dotted for the rest of the way.
view SightLine(line: Line) {
  live spot = Vector.at(line.spot.point)

  match line.ending {
    :reaches => <polyline class="reaches" points={points([eye, @spot])}/>
    :blocked(_, at) => {
      stop = eye + (@spot - eye) * at.to_float()
      <polyline class="blocked" points={points([eye, stop])}/>
      <polyline class="beyond" points={points([stop, @spot])}/>
    }
    :turned_away => {}
  }
  <circle class="spot" class.lit={line.ending == :reaches} cx={@spot.x} cy={@spot.y} r="3.2"/>
}

view Onlooker() {
  <g class="onlooker" transform="translate({eye.svg()})">
    <ellipse class="shoulders" cy="44" rx="43" ry="21"/>
    <ellipse class="skin" cy="26" rx="32" ry="7"/>
    <circle class="skin" cy="25" r="27"/>
    <path class="hair" d="M-27 22q9 4 15-3q12 8 24 0q6 7 15 3a27.5 29 0 1 1-54 0"/>
    for x in [-9, 9] {
      <circle fill="white" cx={x} cy="5" r="8"/>
      <circle fill="#1d2b36" cx={x} cy="1.5" r="3.8"/>
    }
  </g>
}
