fn is_about(length: Meters, expected: Meters) -> Bool { (length - expected).abs() <= 0.01 }

test "a thousandth of a degree has the length that WGS 84 gives it" {
  expect is_about(distance(Place(0, 0), Place(0, 0.001)), 111.319)
  expect is_about(distance(Place(0, 0), Place(0.001, 0)), 110.574)
  expect is_about(distance(Place(45, -93), Place(45, -93.001)), 78.847)
  expect is_about(distance(Place(45, -93), Place(45.001, -93)), 111.132)
}

test "the 180th meridian and the poles are no edges" {
  expect is_about(distance(Place(0, 179.9995), Place(0, -179.9995)), 111.319)
  expect distance(Place(90, 10), Place(90, -120)) == 0
  expect distance(Place(0, 0), Place(0, 180)) == 12_756_274
}

test "a distance is the same both ways" (a: (Latitude, Longitude), b: (Latitude, Longitude)) {
  from = Place(a.0, a.1)
  to = Place(b.0, b.1)
  expect distance(from, to) == distance(to, from)
  expect distance(from, from) == 0
}

test "the most central place ignores a stray, even across the 180th meridian" {
  places = [
    Place(0, 179),
    Place(0, -179.9999),
    Place(0, 180),
    Place(0, 179.9999),
    Place(0, -179.9998),
  ]
  expect most_central(places) == Place(0, 180)
}

test "groups are compared by their means" {
  expect is_about(
    distance_between_means([Place(0, -0.001), Place(0, 0.001)], [Place(0, 0.001)]),
    111.319,
  )
}
