test "the limit itself is believable, and a millimeter more isn't" {
  expect can_cover(120_000, 1h, 120) and not can_cover(120_000.001, 1h, 120)
  expect can_cover(0.001, 3600us, 1) and not can_cover(0.001, 3599us, 1)
}
