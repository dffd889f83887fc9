fn picture_of(from: Point, to: Point, spacing: F64 = 1.0) -> Text {
  var frame = Frame.new((4, 2)), dots = Dots.new(frame)
  dots.line(from, to, Style {}, spacing)
  dots.paint(edit frame)
  frame.text().trim_end()
}

test "right is right and ahead is up" {
  expect picture_of(Point {}, Point { right: 3.0 }) == "\n  ⠉⠉"
  expect picture_of(Point { ahead: 1.0 }, Point { ahead: 4.0 }) == "  ⡇"
}

test "a line is clipped at the edges" {
  expect picture_of(Point { right: -20.0 }, Point { right: 20.0 }) == "\n⠉⠉⠉⠉"
}

test "a line of no length is one dot" { expect picture_of(Point {}, Point {}) == "\n  ⠁" }
