test "a rectangle has its top and left edges, and not the other two" {
  rect = Rect(2, 3, 4, 5)
  expect rect.contains(2, 3) and rect.contains(5, 7)
  expect not rect.contains(6, 7) and not rect.contains(5, 8)
  expect not rect.contains(1, 3) and not rect.contains(2, 2)
  expect rect.width() == 4 and rect.height() == 5 and rect.area() == 20
}

test "rectangles that only touch don't overlap" {
  expect not Rect(0, 0, 4, 4).overlaps(Rect(4, 0, 4, 4))
  expect Rect(0, 0, 4, 4).intersection(Rect(4, 0, 4, 4)) == nowhere
  expect Rect(0, 0, 4, 4).intersection(Rect(3, 2, 4, 4)) == Rect(3, 2, 1, 2)
}

test "a rectangle that's inset too far is empty" {
  expect Rect(0, 0, 6, 4).inset(1).shifted(2, -1) == Rect(3, 0, 4, 2)
  expect Rect(0, 0, 6, 4).inset(5).area() == 0
}
