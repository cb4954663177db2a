// Everything that the shop sells, and what it comes in.
import json { Json }
import ./footprint { Length, Outline }

pub table Pack | outline: Outline | height: Length {
  pot          | :round(32)       | 62
  jar          | :round(39)       | 108
  bottle       | :round(35)       | 190
  bowl         | :round(60)       | 76
  block        | :box(52, 30)     | 50
  carton       | :box(44, 34)     | 200
  tub          | :box(72, 48)     | 72
  crate        | :box(74, 54)     | 118
}

pub table Food | title: Str  | pack: Pack | is_leftovers: Bool | picture: Str | color: Literal {
  lasagna      | "Lasagna"   | :tub       | true               | "🍝"         | "#e2593b"
  curry        | "Curry"     | :tub       | true               | "🍛"         | "#e9a020"
  dumplings    | "Dumplings" | :tub       | true               | "🥟"         | "#3fa7b5"
  chicken      | "Chicken"   | :tub       | true               | "🍗"         | "#c9783c"
  tacos        | "Tacos"     | :tub       | true               | "🌮"         | "#8a6fd1"
  soup         | "Soup"      | :bowl      | true               | "🍲"         | "#ef7f45"
  noodles      | "Noodles"   | :bowl      | true               | "🍜"         | "#d94f6b"
  rice         | "Rice"      | :bowl      | true               | "🍚"         | "#5b86d6"
  paella       | "Paella"    | :bowl      | true               | "🥘"         | "#e8b830"
  cake         | "Cake"      | :crate     | true               | "🍰"         | "#f29ab8"
  pie          | "Pie"       | :crate     | true               | "🥧"         | "#c99a63"
  milk         | "Milk"      | :carton    | false              | "🥛"         | "#5aa2e8"
  juice        | "Juice"     | :carton    | false              | "🍊"         | "#f7962e"
  cocoa        | "Cocoa"     | :carton    | false              | "🍫"         | "#8d5a44"
  smoothie     | "Smoothie"  | :carton    | false              | "🍌"         | "#c968b4"
  ketchup      | "Ketchup"   | :bottle    | false              | "🍅"         | "#d93a32"
  lemonade     | "Lemonade"  | :bottle    | false              | "🍋"         | "#edd13f"
  cider        | "Cider"     | :bottle    | false              | "🍏"         | "#d29a3a"
  wine         | "Wine"      | :bottle    | false              | "🍇"         | "#82386b"
  jam          | "Jam"       | :jar       | false              | "🍓"         | "#cc2f55"
  pickles      | "Pickles"   | :jar       | false              | "🥒"         | "#35977b"
  mayo         | "Mayo"      | :jar       | false              | "🥪"         | "#e6d496"
  salsa        | "Salsa"     | :jar       | false              | "🌶️"         | "#e8602f"
  cherries     | "Cherries"  | :jar       | false              | "🍒"         | "#9c2a4c"
  peaches      | "Peaches"   | :jar       | false              | "🍑"         | "#f7a672"
  yogurt       | "Yogurt"    | :pot       | false              | "🥄"         | "#9a8fe6"
  pesto        | "Pesto"     | :pot       | false              | "🌿"         | "#3d9e8e"
  mustard      | "Mustard"   | :pot       | false              | "🌭"         | "#dcaa14"
  pudding      | "Pudding"   | :pot       | false              | "🍮"         | "#b8763a"
  cream        | "Cream"     | :pot       | false              | "🐄"         | "#7cc3e6"
  shrimp       | "Shrimp"    | :pot       | false              | "🦐"         | "#f28577"
  butter       | "Butter"    | :block     | false              | "🧈"         | "#f0cf5c"
  cheese       | "Cheese"    | :block     | false              | "🧀"         | "#f0a832"
  bacon        | "Bacon"     | :block     | false              | "🥓"         | "#d9707a"
  salmon       | "Salmon"    | :block     | false              | "🐟"         | "#4779b8"
  eggs         | "Eggs"      | :tub       | false              | "🥚"         | "#b9a48a"
}

pub Food is Json
