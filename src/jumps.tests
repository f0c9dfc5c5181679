test "a jump reaches both ends of its window, and stays in the picture" {
  expect landing(10, 3, 100, 0) == 7 and landing(10, 3, 100, u32.max_value()) == 13
  expect landing(1, 50, 20, 0) == 0 and landing(1, 50, 20, u32.max_value()) == 19

  widest = u32(i32.max_value())
  expect landing(widest - 1, widest, widest, u32.max_value()) == widest - 1
}
