// Points and rectangles, measured in character cells. x runs to the right and y runs down.

// A place on the sky, a pixel of the camera, or a step from one to another.
pub data Point { x: Int, y: Int }

pub const origin = Point { x: 0, y: 0 }

pub fn Point.plus(self, step: Point) -> Point { Point { x: @x + step.x, y: @y + step.y } }

pub fn Point.minus(self, step: Point) -> Point { Point { x: @x - step.x, y: @y - step.y } }

pub fn Point.times(self, factor: Int) -> Point { Point { x: @x * factor, y: @y * factor } }

// Whether this step goes no further than `reach`, in either direction along each axis.
pub fn Point.is_within(self, reach: Point) -> Bool {
  -reach.x <= @x <= reach.x and -reach.y <= @y <= reach.y
}

// A rectangle that extends by `reach` on each side of its center cell.
pub data Area { center: Point, reach: Point }

pub fn Area.has(self, point: Point) -> Bool { point.minus(@center).is_within(@reach) }

pub fn Area.width(self) -> Int { 2 * @reach.x + 1 }

pub fn Area.height(self) -> Int { 2 * @reach.y + 1 }

// Every cell, a row at a time.
pub fn Area.points(self) -> List<Point> {
  var points = List<Point>()
  for y in -@reach.y..=@reach.y {
    for x in -@reach.x..=@reach.x { points.push(@center.plus(Point { x, y })) }
  }

  points
}

// A rectangle that includes its edges, such as the cells that are shaded. Unlike an Area, it
// needn't have a center cell.
pub data Rect { left: Int, right: Int, top: Int, bottom: Int }

pub fn Rect.around(center: Point, reach: Point) -> Rect {
  (from, to) = (center.minus(reach), center.plus(reach))
  Rect { left: from.x, right: to.x, top: from.y, bottom: to.y }
}

pub fn Rect.has(self, point: Point) -> Bool {
  @left <= point.x <= @right and @top <= point.y <= @bottom
}

pub fn Rect.minus(self, step: Point) -> Rect {
  Rect {
    left: @left - step.x,
    right: @right - step.x,
    top: @top - step.y,
    bottom: @bottom - step.y,
  }
}

test "an area includes its edges and no more" {
  area = Area { center: Point { x: 10, y: -5 }, reach: Point { x: 2, y: 1 } }
  expect area.width() == 5 and area.height() == 3
  expect area.points().size == 15 and area.points().all(point => area.has(point))
  expect not area.has(Point { x: 13, y: -5 }) and not area.has(Point { x: 10, y: -7 })
}

test "a rectangle around a cell has the cells of that area, wherever it's moved" {
  area = Area { center: Point { x: 3, y: -2 }, reach: Point { x: 2, y: 1 } }
  step = each(origin, Point { x: -1, y: 4 })
  rect = Rect.around(area.center.plus(step), area.reach).minus(step)
  patch = Area { center: origin, reach: Point { x: 9, y: 9 } }
  expect patch.points().filter(point => rect.has(point)) == area.points()
}
