import ./samples { at }

// One letter for each of the first item's lines: o reaches, - is turned away, and x is blocked.
fn endings(shelved: [Item]) -> Text {
  lines(shelved[0], shelved)
    .map(line => match line.ending {
      :reaches => "o"
      :turned_away => "-"
      :blocked(_, _) => "x"
    })
    .join("")
}

test "a label has to face the door" {
  expect endings([at(:milk, 300, 100)]) == "ooooo"
  expect endings([at(:milk, 300, 100, heading: 12)]) == "-----"
  expect endings([at(:milk, 300, 100, heading: 4)]) == "ooooo"
  expect endings([at(:milk, 300, 100, heading: 5)]) == "-----"
}

test "a jar's label goes out of sight a part at a time" {
  expect endings([at(:jam, 300, 100, heading: 4)]) == "--ooo"
  expect endings([at(:jam, 300, 100, heading: 19)]) == "oo---"
  expect is_seen(at(:jam, 300, 100, heading: 4), [])
  expect not is_seen(at(:jam, 300, 100, heading: 19), [])
}

test "a sideways label can be read from across the shelf" {
  expect is_seen(at(:milk, 50, 200, heading: 18), [])
  expect not is_seen(at(:milk, 550, 200, heading: 18), [])
}

test "tall things hide short ones, and show above them" {
  expect endings([at(:butter, 300, 100), at(:milk, 300, 200)]) == "xxxxx"
  expect endings([at(:milk, 300, 100), at(:butter, 300, 200)]) == "ooooo"
}

// The line falls 110 mm over 580, so it's down to the cheese's 50 mm at y = 191.8.
test "a low label shows over something low that's far enough in front" {
  expect endings([at(:butter, 300, 30), at(:cheese, 300, 222)]) == "ooooo"
  expect endings([at(:butter, 300, 30), at(:cheese, 300, 221)]) == "xxxxx"
}

test "nothing is hidden by what's behind it" {
  expect endings([at(:butter, 300, 200), at(:milk, 300, 135)]) == "ooooo"
}

test "three lines of five are enough" {
  butter = at(:butter, 300, 100)
  expect endings([butter, at(:milk, 345, 200)]) == "oooxx"
  expect is_seen(butter, [at(:milk, 345, 200)])
  expect not is_seen(butter, [at(:milk, 344, 200)])
}

test "a line stops at the nearest thing in its way" {
  (butter, milk, juice) = (at(:butter, 300, 40), at(:milk, 300, 150), at(:juice, 300, 264))
  shelved = each([butter, milk, juice], [juice, milk, butter])
  expect lines(butter, shelved)[2].ending is :blocked(:juice, hit) and hit.to_float() == 0.6
}
