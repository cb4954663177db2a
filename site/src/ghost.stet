// The dashed outlines that show where a plan wants the food.
import ./compass
import ./food { Food }
import ./item { Item }
import ./shapes { Vector, points }

pub view Ghosts(places: [Item], chosen: Food?) {
  <g class="ghosts">
    for place in places { <Ghost place={place} is_chosen={place.food == chosen}/> }
  </g>
}

// Each line has a pale edge, and the name is on a tag, so that they show on any food.
view Ghost(place: Item, is_chosen: Bool) {
  live rim = points(shapes.rim(place, inset: 1))
  live strip = points(shapes.label_strip(place))
  live ahead = place.footprint().reach(place.heading) / compass.unit
  live tag_width = 10 + 7 * place.food.title.size

  <g
    class="outline"
    class.chosen={is_chosen}
    data-food={place.food.name}
    role="img"
    aria-label="Planned place of the {place.food.name}"
  >
    <polygon class="halo" points={@rim}/>
    <polygon class="dashes" points={@rim}/>
    <polyline class="label-halo" points={@strip}/>
    <polyline class="label-side" points={@strip}/>
    <polygon
      class="arrow"
      points={points([(-2, -9), (-2, 9), (13, 0)].map(((out, across)) => {
        shapes.on_item(place, @ahead + out, across)
      }))}
    />
    <g class="tag" transform="translate({Vector.at(place.center).svg()})">
      <rect x={-@tag_width / 2} y="-9" width={@tag_width} height="18" rx="9"/>
      <text y="4.3">{place.food.title}</text>
    </g>
  </g>
}
