// One item, from the door. Nothing but fur is drawn outside the shape that the rules give it, and
// fur keeps off the other labels, so a label that looks covered is covered.
import ./food { Pack }
import ./fur { Fur, eye_size }
import ./item { Item }
import ./perspective { level, project, wall }
import ./shapes { Vector, points }

pub view Packet(item: Item, painted_before: [Item], is_chosen: Bool, ...g) {
  live height = item.food.pack.height
  live side = perspective.near_side(item)
  live outline = wall(@side, 0, @height)
  live top = level(shapes.rim(item), @height)

  <g class="packet" role="presentation" class.chosen={is_chosen} data-food={item.food.name} ...>
    <polygon class="shade" points={points(level(shapes.rim(item, inset: -5), 0))}/>
    <polygon class="body" fill={item.food.color} points={points(@top)}/>
    <polygon class="top" points={points(level(shapes.rim(item, inset: 6), @height))}/>
    <polygon class="body" fill={item.food.color} points={points(@outline)}/>
    <Trim pack={item.food.pack} side={@side}/>
    <Label item={item}/>
    <Shading item={item} side={@side}/>
    if item.age > 0 {
      <Coat item={item} outline={@outline} top={@top} painted_before={painted_before}/>
    }
  </g>
}

// The mask paints the shelf again as far as this item, with the other labels in black. Labels that
// are painted later go over the fur anyway.
view Coat(item: Item, outline: [Vector], top: [Vector], painted_before: [Item]) {
  live center = Vector.at(item.center)
  live scale = perspective.scale_at(@center) * 1.2

  // The eyes sit below the pack's top edge, so that a label behind it doesn't cut them in half.
  live brow = top.map(corner => corner.y).min() else panic("a top has corners")
  live middle = project(@center, item.food.pack.height)
  live face = Vector { ..@middle, y: max(@middle.y, @brow + eye_size * @scale) }

  <mask id="fur-room-{Int(item.food)}">
    <rect x="-400" y="-200" width="800" height="400"/>
    for other in painted_before {
      <Silhouette item={other}/>
      <polygon class="bare" points={points(label_outline(other))}/>
    }
    <Silhouette item={item}/>
  </mask>
  <g mask="url(#fur-room-{Int(item.food)})">
    <Fur item={item} outline={outline} face={@face} scale={@scale}/>
  </g>
}

view Silhouette(item: Item) {
  <polygon points={points(level(shapes.rim(item), item.food.pack.height))}/>
  <polygon points={points(wall(perspective.near_side(item), 0, item.food.pack.height))}/>
}

// The bands that make a shape look like a jar with a lid, or a tub with food in it.
view Trim(pack: Pack, side: [Vector]) {
  fn band(from_percent: Int, to_percent: Int) -> Text {
    points(wall(side, pack.height * from_percent / 100, pack.height * to_percent / 100))
  }

  match pack {
    :jar | :bottle => {
      <polygon class="glass" points={band(0, 5)}/>
      <polygon class="glass" points={band(80, 88)}/>
      <polygon class="cap" points={band(88, 100)}/>
    }
    :pot | :bowl | :tub => <polygon class="glass" points={band(0, 86)}/>
    :carton | :crate => {
      <polygon class="cap" points={band(0, 10)}/>
      <polygon class="glass" points={band(84, 95)}/>
    }
    :block => {}
  }
}

view Shading(item: Item, side: [Vector]) {
  if item.food.pack.outline is :round(_) {
    <polygon fill="url(#roundness)" points={points(wall(side, 0, item.food.pack.height))}/>
  } else {
    for i in 1..side.size {
      run = side[i] - side[i - 1]
      <polygon
        fill="#10202c"
        fill-opacity={0.3 * (1.0 - run.x.abs() / run.length())}
        points={points(wall(side[i - 1..=i], 0, item.food.pack.height))}
      />
    }
  }
}

fn label_half_height(pack: Pack) -> Int {
  min(pack.height * 34 / 100, if pack == :jar { 29 } else { 42 })
}

fn label_outline(item: Item) -> List<Vector> {
  (middle, half_height) = (item.food.pack.height / 2, label_half_height(item.food.pack))
  wall(perspective.near_label(item), middle - half_height, middle + half_height)
}

view Label(item: Item) {
  live strip = perspective.near_label(item)
  live half_height = label_half_height(item.food.pack)

  if @strip.is_empty() { return }
  <polygon class="label" points={points(label_outline(item))}/>
  <g transform={print_transform(item, @strip)}>
    if item.food.pack is :tub | :block | :bowl {
      <text y="5" font-size={if item.food.pack == :tub { 17 } else { 15 }}>
        "{item.food.picture} {item.food.title}"
      </text>
    } else {
      <text y="3" font-size={min(@half_height - 1, 32)}>{item.food.picture}</text>
      <text
        y={min(@half_height - 5, 27)}
        font-size={if item.food.pack == :crate { 18 } else { 12 }}
      >
        {item.food.title}
      </text>
    }
  </g>
}

// Lays the print on as much of the label as faces the eye, so it narrows as the label turns away.
fn print_transform(item: Item, strip: [Vector]) -> Text {
  whole = shapes.label_strip(item)
  full_width = (whole[whole.size - 1] - whole[0]).length()
  seen = level(strip, item.food.pack.height / 2)
  (left, right) = (seen[0], seen[seen.size - 1])
  middle = (strip[(strip.size - 1) / 2] + strip[strip.size / 2]) / 2.0
  across = (right - left) / full_width
  origin = Vector { x: (left.x + right.x) / 2.0, y: project(middle, item.food.pack.height / 2).y }
  "matrix({across.x} {across.y} 0 {perspective.scale_at(middle)} {origin.svg()})"
}
