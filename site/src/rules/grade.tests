test "a leaf is graded by the share of the pane that it covers, and covers truly" {
  leaf = Sheet.of((column, lane) => if column >= 90 { 0 } else if lane < 8 { 7 } else { 8 })
  expect grade(leaf, Bands.even(8)) == Grade { breadth: 75, true_color: 50 }
  expect grade(leaf, Bands.even(7)).true_color == 25 and grade(leaf, Bands.even(9)).true_color == 0
}

test "one wrong point is less than perfect" {
  leaf = Sheet.of((column, lane) => if column == 3 and lane == 3 { 9 } else { 8 })
  expect grade(leaf, Bands.even(8)).true_color == 99
    and grade(Sheet.even(8), Bands.even(8)).true_color == 100
}

test "stars are earned at 40, 65 and 85 percent" {
  stars =
    [0, 39, 40, 64, 65, 84, 85, 100].map(true_color => Grade { breadth: 100, true_color }.stars())
  expect stars == [0, 0, 1, 1, 2, 2, 3, 3]
}
