// One item, from the door. Nothing but fur is drawn outside the shape that the rules give it, so
// whatever looks covered is covered.
import ./food { Pack }
import ./fur { Fur }
import ./item { Item }
import ./perspective { level, project, wall }
import ./shapes { Vector, points }

pub view Packet(item: Item, is_chosen: Bool, ...g) {
  live height = item.food.pack.height
  live center = Vector.at(item.center)
  live side = perspective.near_side(item)
  live outline = wall(@side, 0, @height)
  live top = level(shapes.rim(item), @height)

  <g class="packet" role="presentation" class.chosen={is_chosen} data-food={item.food.name} ...>
    <polygon class="shade" points={points(level(shapes.rim(item, inset: -5), 0))}/>
    <polygon class="body" fill={item.food.color} points={points(@top)}/>
    <polygon class="top" points={points(level(shapes.rim(item, inset: 6), @height))}/>
    <polygon class="body" fill={item.food.color} points={points(@outline)}/>
    <Trim pack={item.food.pack} side={@side}/>
    <Label item={item}/>
    <Shading item={item} side={@side}/>
    <Fur
      item={item}
      outline={@outline}
      face={project(@center, @height)}
      scale={perspective.scale_at(@center) * 1.2}
    />
  </g>
}

// The bands that make a shape look like a jar with a lid, or a tub with food in it.
view Trim(pack: Pack, side: [Vector]) {
  fn band(from_percent: Int, to_percent: Int) -> Text {
    points(wall(side, pack.height * from_percent / 100, pack.height * to_percent / 100))
  }

  match pack {
    :jar | :bottle => {
      <polygon class="glass" points={band(0, 5)}/>
      <polygon class="glass" points={band(80, 88)}/>
      <polygon class="cap" points={band(88, 100)}/>
    }
    :pot | :bowl | :tub => <polygon class="glass" points={band(0, 86)}/>
    :carton | :crate => {
      <polygon class="cap" points={band(0, 10)}/>
      <polygon class="glass" points={band(84, 95)}/>
    }
    :block => {}
  }
}

view Shading(item: Item, side: [Vector]) {
  if item.food.pack.outline is :round(_) {
    <polygon fill="url(#roundness)" points={points(wall(side, 0, item.food.pack.height))}/>
  } else {
    for i in 1..side.size {
      run = side[i] - side[i - 1]
      <polygon
        fill="#10202c"
        fill-opacity={0.3 * (1.0 - run.x.abs() / run.length())}
        points={points(wall(side[i - 1..=i], 0, item.food.pack.height))}
      />
    }
  }
}

view Label(item: Item) {
  live strip = perspective.near_label(item)
  live middle = item.food.pack.height / 2
  live half_height =
    min(item.food.pack.height * 34 / 100, if item.food.pack == :jar { 29 } else { 42 })

  if @strip.is_empty() { return }
  <polygon
    class="label"
    points={points(wall(@strip, @middle - @half_height, @middle + @half_height))}
  />
  <g transform={print_transform(item, @strip)}>
    if item.food.pack is :tub | :block | :bowl {
      <text y="5" font-size={if item.food.pack == :tub { 17 } else { 15 }}>
        "{item.food.picture} {item.food.title}"
      </text>
    } else {
      <text y="3" font-size={min(@half_height - 1, 32)}>{item.food.picture}</text>
      <text
        y={min(@half_height - 5, 27)}
        font-size={if item.food.pack == :crate { 18 } else { 12 }}
      >
        {item.food.title}
      </text>
    }
  </g>
}

// Lays the print on as much of the label as faces the eye, so it narrows as the label turns away.
fn print_transform(item: Item, strip: [Vector]) -> Text {
  whole = shapes.label_strip(item)
  full_width = (whole[whole.size - 1] - whole[0]).length()
  seen = level(strip, item.food.pack.height / 2)
  (left, right) = (seen[0], seen[seen.size - 1])
  middle = (strip[(strip.size - 1) / 2] + strip[strip.size / 2]) / 2.0
  across = (right - left) / full_width
  origin = Vector { x: (left.x + right.x) / 2.0, y: project(middle, item.food.pack.height / 2).y }
  "matrix({across.x} {across.y} 0 {perspective.scale_at(middle)} {origin.svg()})"
}
