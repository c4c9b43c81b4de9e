test "a plain image has a line for each row" {
  expect Image { width: 3, height: 2, grays: [0, 9, 255, 10, 32, 100] }.plain_text()
    == "P2\n3 2\n255\n0 9 255\n10 32 100\n"
}
