test "the picture has a polygon for each cell, and more points at a greater depth" {
  fine = picture(3, 1).text()
  expect fine.count("<polygon") == columns * rows and fine.contains("<circle")
  expect fine.size > 2 * picture(0, 1).text().size
}
