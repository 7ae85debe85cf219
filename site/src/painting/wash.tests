import ./pigment { pigment_of }

const middle = Point { x: 450.0, y: 450.0 }

fn Wash.color_at(self, at: Point) -> Color {
  first = (cell_at(at.y) * cells_across + cell_at(at.x)) * 4
  Color(F64(@pixels[first]), F64(@pixels[first + 1]), F64(@pixels[first + 2]))
}

fn Wash.leave_to_dry(edit self) {
  for _ in 0..1200 { @advance() }
  expect @is_dry()
}

test "a puddle of beet spreads, dries red and leaves the rest of the sheet alone" {
  var wash = blank_sheet()
  beside = middle + Point(14.0, 0.0)
  wash.splash(middle, 12.0, 6.0, pigment_of(:beet))
  expect wash.color_at(beside) == paper_color
  wash.leave_to_dry()
  expect wash.color_at(beside).red > wash.color_at(beside).green + 50.0
  expect wash.color_at(middle + Point(120.0, 0.0)) == paper_color
}

test "two wet colors run together" {
  var wash = blank_sheet()
  wash.splash(middle - Point(4.0, 0.0), 12.0, 1.0, pigment_of(:cabbage))
  wash.splash(middle + Point(4.0, 0.0), 12.0, 1.0, pigment_of(:leek))
  wash.leave_to_dry()
  mixed = wash.color_at(middle)

  // Cabbage alone is bluest, and leek alone is far redder than it is blue.
  expect mixed.green > mixed.blue and (mixed.red - mixed.blue).abs() < 30.0
}

test "a splash in a corner stays off the taped edge" {
  var wash = blank_sheet()
  corner = each(Point(0.0, 0.0), Point(900.0, 900.0))
  wash.splash(corner, 40.0, 3.0, pigment_of(:pitch))
  wash.leave_to_dry()
  expect wash.color_at(corner) == paper_color
}

test "a sheet that's wiped is as a blank one, whether its paint was wet or dry" {
  var wash = blank_sheet()
  wash.splash(middle, 12.0, 1.0, pigment_of(:beet))
  wash.leave_to_dry()
  wash.splash(middle + Point(20.0, 0.0), 12.0, 1.0, pigment_of(:leek))
  wash.wipe()
  blank = blank_sheet()
  expect wash.cells == blank.cells and wash.pixels == blank.pixels and wash.is_dry()
}
