test "a trip meets a shape when the last gap closes" {
  contact = first_contact([Gap { start: 1, end: -3 }, Gap { start: 2, end: -2 }])
  expect contact?.to_float() == 0.5
}

test "a trip misses if one gap opens before another has closed" {
  expect first_contact([Gap { start: 3, end: -1 }, Gap { start: -1, end: 3 }]) is none
}

test "a trip that stops short misses" { expect first_contact([Gap { start: 9, end: 1 }]) is none }

test "grazing a corner counts as contact" {
  contact = first_contact([Gap { start: 2, end: -2 }, Gap { start: -5, end: 5 }])
  expect contact?.to_float() == 0.5
}
