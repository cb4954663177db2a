// The shelf from above, with the sight lines and the shopping bags.
import page
import ./compass
import ./game
import ./ghost { Ghosts }
import ./hand { Grip, Hold }
import ./item { Item, Surface, left_bag, right_bag, shelf }
import ./piece { Piece }
import ./preview
import ./scenery { Bag, Cabinet, Onlooker }
import ./shapes { Vector, eye, points }
import ./sight { Line }
import ./survey { Status }

// What the picture shows, in millimeters.
pub const frame = Surface { left: -34, right: 634, back: -34, front: 738 }

// How far a wheel has to roll to turn an item one notch, in pixels.
const wheel_notch = 40.0

// Dragged food is drawn where it would land. If the pointer has it further from there than this
// many millimeters, it's drawn under the pointer too. Any nearer, the two shapes would be clutter.
const stray_distance = 20

fn has_strayed(hold: Hold) -> Bool {
  hold.wanted.center.squared_distance(hold.landing.center) > stray_distance * stray_distance
}

fn point_under(event: PointerEvent) -> Vector {
  box = page.rect("#overhead") else panic("the shelf isn't drawn")
  Vector { x: F64(frame.left), y: F64(frame.back) }
    + Vector { x: event.client_x - box.x, y: event.client_y - box.y }
      * (F64(frame.width()) / box.width)
}

fn lift(event: KeyEvent, item: Item) {
  event.prevent_default()
  if not event.repeat { hand.carry_or_set_down(item) }
}

// `on.drag_start` comes before anything has been redrawn for the drag.
pub view Overhead(on.drag_start) {
  var rolled = 0.0

  fn press(event: PointerEvent, item: Item, grip: Grip) {
    event.stop_propagation()
    if event.button != 0 { return }
    hand.grab(item, grip, event.id, point_under(event))
    if hand.is_dragged_by(event.id) { on.drag_start() }
  }

  // Over anything but the chosen item, the wheel is left to scroll the page.
  fn roll(event: PointerEvent, item: Item) {
    if preview.chosen_status?.item.food != item.food { return }
    event.prevent_default()
    @rolled += event.dy
    if @rolled.abs() < wheel_notch { return }
    hand.turn(if @rolled > 0.0 { 1 } else { -1 })
    @rolled = 0.0
  }

  live shelved = preview.statuses.filter(status => status.item.is_shelved())

  <svg
    id="overhead"
    class.closing={game.is_closing}
    viewBox="{frame.left} {frame.back} {frame.width()} {frame.depth()}"
    role="group"
    aria-label="The shelf from above"
    on.pointerdown={hand.choose(none)}
    on.pointermove={if hand.hold is not none { hand.drag(event.id, point_under(event)) }}
    on.pointerup={hand.let_go(event.id)}
    on.pointercancel={if hand.is_dragged_by(event.id) { hand.put_back() }}
  >
    <Cabinet/>
    <Bag bag={left_bag}/>
    <Bag bag={right_bag}/>
    <g class="shadows" clip-path="url(#shelf-edge)">
      for status in @shelved key status.item.food {
        <polygon points={points(shapes.shadow(status.item))}/>
      }
    </g>
    for status in @shelved key status.item.food {
      if status.is_due { <Lane status={status}/> }
    }
    // With an `on.pointermove`, even an empty one, a pressed element follows the pointer beyond the
    // picture's edges. Its moves bubble up to the <svg>, which does the dragging.
    for status in preview.statuses key status.item.food {
      <Piece
        status={status}
        is_chosen={hand.chosen == status.item.food}
        is_leaving={game.is_closing and status.is_due and status.is_fine()}
        tabindex="0"
        on.focus={hand.choose(status.item.food)}
        on.blur={hand.stop_carrying()}
        on.keydown.enter={lift(event, status.item)}
        on.keydown.space={lift(event, status.item)}
        on.pointerdown={press(event, status.item, :body)}
        on.pointermove={}
        on.wheel={roll(event, status.item)}
      />
    }
    for status in @shelved key status.item.food {
      <g
        class="lines"
        class.chosen={hand.chosen == status.item.food}
        data-food={status.item.food.name}
      >
        for i, line in status.lines key i { <SightLine line={line}/> }
      </g>
    }
    <Onlooker/>
    <Ghosts places={preview.left_to_move} chosen={hand.chosen}/>
    if hand.hold is some(hold) and (hand.is_carrying or has_strayed(hold)) {
      <polygon
        class="carried"
        points={points(shapes.rim(hold.wanted))}
        fill={hold.wanted.food.color}
      />
    }
    if preview.chosen_status is some(status) {
      // It follows the pointer as a piece does.
      <Knob item={status.item} on.pointerdown={press(event, status.item, :knob)} on.pointermove={}/>
    }
  </svg>
}

// The handle that turns an item. It sticks out of the label, so the label faces where it's pulled.
view Knob(item: Item, ...g) {
  live place = shapes.on_item(item, item.footprint().reach(item.heading) / compass.unit + 28, 0)

  <g class="knob" transform="translate({@place.svg()}) rotate({shapes.angle_of(item)})" ...>
    <circle r="22" fill="transparent"/>
    <path d="M0-22v9"/>
    <circle class="cap" r="13"/>
    <path d="M-7-2q7 8 14 0M-7 3v-5h5M7 3v-5h-5"/>
  </g>
}

// The strip of shelf that tonight's food sweeps on its way out.
view Lane(status: Status) {
  live rim = shapes.rim(status.item)
  live left = @rim.min_by(corner => corner.x) else panic("a rim has corners")
  live right = @rim.max_by(corner => corner.x) else panic("a rim has corners")

  // A blocked lane runs further, so that its word isn't printed over that of the dinner in its way.
  live end = F64(shelf.front) + if status.is_stuck() { 74.0 } else { 30.0 }
  live tip = Vector { x: F64(status.item.center.x), y: @end + 22.0 }

  <g class="lane" class.missed={not status.is_fine()} data-food={status.item.food.name}>
    <polyline
      points={points([
        @left,
        Vector { ..@left, y: @end },
        @tip,
        Vector { ..@right, y: @end },
        @right,
      ])}
    />
    <text x={@tip.x} y={@end - 2.0} aria-hidden="true">
      if status.is_stuck() { "blocked" } else if status.is_hidden() { "unseen" } else { "clear" }
    </text>
  </g>
}

// A blocked line is solid as far as it gets, and dotted for the rest of the way.
view SightLine(line: Line) {
  live spot = Vector.at(line.spot.point)

  match line.ending {
    :reaches => <polyline class="reaches" points={points([eye, @spot])}/>
    :blocked(_, at) => {
      stop = eye + (@spot - eye) * at.to_float()
      <polyline class="blocked" points={points([eye, stop])}/>
      <polyline class="beyond" points={points([stop, @spot])}/>
    }
    :turned_away => {}
  }
  <circle class="spot" class.lit={line.ending == :reaches} cx={@spot.x} cy={@spot.y} r="3.2"/>
}
