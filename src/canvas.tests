pub fn read_number(text: Str) -> F64 { text.to_float() else panic("{text} isn't a number") }

// Reads back the points of an SVG path, such as "M1 2L3 4".
pub fn read_spots(outline: Str) -> List<Spot> {
  outline.replace("L", "M").split('M').list()[1..].map(pair => {
    [x, y] = pair.words().map(word => read_number(word)) else panic("{pair} isn't a point")
    Spot { x, y }
  })
}

test "a line is cut at the canvas's edge, however far it goes" {
  inside = Spot { x: 100.0, y: 200.0 }
  near = Spot { x: 100.0, y: 300.0 }
  expect clip(inside, near) == (inside, near)
  expect clip(Spot { x: -1e90, y: -1e90 }, inside) == (Spot { x: 0.0, y: 100.0 }, inside)
  expect clip(inside, Spot { x: 100.0, y: 1e90 }) == (inside, Spot { x: 100.0, y: 480.0 })
  expect clip(Spot { x: -50.0, y: 10.0 }, Spot { x: 10.0, y: -50.0 }) is none
}
