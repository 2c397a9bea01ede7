test "a sheet gives back the thickness of each point" {
  sheet = Sheet.of((column, lane) => if column == 7 { lane } else { 30 })
  expect sheet.at(7, 5) == 5 and sheet.at(5, 7) == 30
  expect sheet.across(7).size == 24 and sheet.across(7).last() == 23
  expect sheet.across(119).all(thickness => thickness == 30)
}

expect commonest([3, 5, 5, 3, 5]) == 5
expect commonest([4, 9, 9, 4]) == 4
expect commonest([]) is none
