import ./drives { place }

test "a step heads for a far goal if it's less than 30 degrees off" {
  degrees = each(-180..=180)
  angle = F64(degrees).to_radians()
  exit = place(20.0 * angle.sin(), 20.0 * angle.cos())
  expect heads_for(place(0.0, 5000.0), place(0.0), exit, 15) == (degrees.abs() < 30)
}

test "or if it ends within the goal's radius, whichever way it points" {
  expect heads_for(place(0.0), place(0.0, 16.0), place(14.0), 15)
  expect not heads_for(place(0.0), place(0.0, 16.0), place(16.0), 15)
}
