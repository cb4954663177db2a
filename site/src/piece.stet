// One item, from above.
import ./compass
import ./fur { Fur }
import ./item { Item }
import ./shapes { Vector, points }
import ./survey { Status }

pub view Piece(status: Status, is_chosen: Bool, is_leaving: Bool, ...g) {
  live item = status.item

  <g
    class="piece"
    class.chosen={is_chosen}
    class.leaving={is_leaving}
    class.unseen={status.is_hidden()}
    id="piece-{@item.food.name}"
    role="button"
    aria-label="{@item.food.title}, {status.verdict()}"
    ...
  >
    <Lid item={@item}/>
    <Fur item={@item} outline={shapes.rim(@item)} face={Vector.at(@item.center.moved(0, -27))}/>
    <polyline class="label-edge" points={points(shapes.label_strip(@item))}/>
    <polyline class="label" points={points(shapes.label_strip(@item))}/>
    <g class="caption" transform="translate({@item.center.x} {@item.center.y})">
      <text class="picture" y="-1">{@item.food.picture}</text>
      <text class="name" y="14">{@item.food.title}</text>
    </g>
    if status.is_hidden() { <Alarm item={@item}/> }
  </g>
}

// Marks hidden food by more than its color. It sits on the rim, at the top right.
view Alarm(item: Item) {
  live corner =
    shapes.rim(item, inset: 7).max_by(point => point.x - point.y) else panic("a rim has corners")

  <g class="alarm" transform="translate({@corner.svg()})">
    <circle r="11"/><text y="5.5">"?"</text>
  </g>
}

view Lid(item: Item) {
  <g
    class="lid"
    transform="translate({item.center.x} {item.center.y}) rotate({item.heading * compass.degrees_per_notch})"
  >
    match item.food.pack.outline {
      :round(radius) => {
        <circle class="body" r={radius} fill={item.food.color}/>
        <circle class="dish" r={radius - 6}/>
      }
      :box(across, deep) => {
        <rect
          class="body"
          x={-across}
          y={-deep}
          width={2 * across}
          height={2 * deep}
          rx="4"
          fill={item.food.color}
        />
        <rect
          class="dish"
          x={7 - across}
          y={7 - deep}
          width={2 * across - 14}
          height={2 * deep - 14}
          rx="7"
        />
      }
    }
  </g>
}
