fn distance(a: Color, b: Color) -> Int {
  (Int(a.red) - b.red).abs() + (Int(a.green) - b.green).abs() + (Int(a.blue) - b.blue).abs()
}

test "where there's no mica, the crossed filters are black" {
  expect color_of(0) == Color { red: 0, green: 0, blue: 0 }
}

test "the colors come in the order of a geologist's chart" {
  (white, yellow, blue, green) = (color_of(3), color_of(5), color_of(8), color_of(16))
  expect min(white.red, min(white.green, white.blue)) > 220
  expect yellow.red > 200 and yellow.green > 150 and yellow.blue < 80
  expect blue.blue > 200 and blue.red < 50
  expect green.green > 200 and green.red < 50
}

// The closest pair is pink and orchid, at 19 and 20 layers.
test "one layer more is plain to see" {
  for thickness in 0..20 {
    expect distance(color_of(thickness), color_of(thickness + 1)) >= 80
  }
}

expect name_of(5) == "honey"
expect name_of(20) == "orchid"
expect name_of(21) == "washed out"
