test "the bent grid never folds over, so every point of a sheet shows" {
  frame = Frame { left: 0.0, top: 0.0, width: 1.0, height: 1.0 }
  for column in 0..columns {
    for lane in 0..lanes {
      here = corner(frame, column, lane)
      expect corner(frame, column + 1, lane).x > here.x
      expect corner(frame, column, lane + 1).y > here.y
    }
  }
}
