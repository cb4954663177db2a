// The parts of the overhead picture that never change.
import ./item { Surface, shelf }
import ./shapes { eye }

pub view Cabinet() {
  <defs>
    <clipPath id="shelf-edge"><rect width={shelf.right} height={shelf.front}/></clipPath>
    <linearGradient id="spill" x2="0" y2="1">
      <stop stop-color="#ffefb8" stop-opacity="0.42"/>
      <stop offset="1" stop-color="#ffefb8" stop-opacity="0.04"/>
    </linearGradient>
    <pattern id="ribs" width="20" height="20" patternUnits="userSpaceOnUse">
      <path class="rib" d="M10 0V20"/>
    </pattern>
  </defs>
  <polygon fill="url(#spill)" points="0,{shelf.front} {shelf.right},{shelf.front} {eye.svg()}"/>
  <path class="casing" d="M-28 346V4a32 32 0 0 1 32-32H596a32 32 0 0 1 32 32V346Z"/>
  <path class="liner" d="M-9 346V0a9 9 0 0 1 9-9H600a9 9 0 0 1 9 9V346Z"/>
  <rect class="glass" width={shelf.right} height={shelf.front}/>
  <rect fill="url(#ribs)" width={shelf.right} height={shelf.front}/>
  <OpenDoor/>
  <g transform="translate({shelf.right} 0) scale(-1 1)"><OpenDoor/></g>
}

view OpenDoor() {
  <rect class="liner" x="-20" y="358" width="14" height="156" rx="5"/>
  <rect class="casing" x="-30" y="350" width="18" height="172" rx="8"/>
  <circle class="hinge" cx="-20" cy="348" r="7"/>
}

pub view Bag(bag: Surface) {
  <g class="bag" transform="translate({bag.left} {bag.back})" aria-hidden="true">
    <rect x="-3" y="-3" width={bag.width() + 6} height={bag.depth() + 6} rx="8"/>
    <path d="M0 0l20 20H{bag.width() - 20}l20-20m-20 20V{bag.depth() - 20}l20 20m-20-20H20l-20 20m20-20V20"/>
    <text x={bag.width() / 2} y="14">"SHOPPING"</text>
  </g>
}

pub view Onlooker() {
  <g class="onlooker" transform="translate({eye.svg()})">
    <ellipse class="shoulders" cy="44" rx="43" ry="21"/>
    <ellipse class="skin" cy="26" rx="32" ry="7"/>
    <circle class="skin" cy="25" r="27"/>
    <path class="hair" d="M-27 22q9 4 15-3q12 8 24 0q6 7 15 3a27.5 29 0 1 1-54 0"/>
    for x in [-9, 9] {
      <circle fill="white" cx={x} cy="5" r="8"/>
      <circle fill="#1d2b36" cx={x} cy="1.5" r="3.8"/>
    }
  </g>
}
