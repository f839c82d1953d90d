// Points, rectangles and the curve of a wire, in the pixels of a diagram that isn't zoomed.

// A wire runs straight for this long at each end, to carry its marks.
const stub_length = 30.0

pub data Point { x: F64, y: F64 }
pub data Frame { x: F64, y: F64, width: F64, height: F64 }

pub fn Point.distance_to(self, other: Point) -> F64 { (@x - other.x).hypot(@y - other.y) }

pub fn Frame.around(middle: Point, width: F64, height: F64) -> Frame {
  Frame { x: middle.x - width / 2.0, y: middle.y - height / 2.0, width, height }
}

pub fn Frame.right(self) -> F64 { @x + @width }
pub fn Frame.bottom(self) -> F64 { @y + @height }
pub fn Frame.middle(self) -> Point { Point { x: @x + @width / 2.0, y: @y + @height / 2.0 } }

pub fn Frame.contains(self, point: Point) -> Bool {
  @x <= point.x <= @right() and @y <= point.y <= @bottom()
}

pub fn Frame.surrounds(self, other: Frame) -> Bool {
  @x <= other.x and other.right() <= @right() and @y <= other.y and other.bottom() <= @bottom()
}

// The room between two frames, across and down. It's negative where they overlap.
pub fn Frame.gaps(self, other: Frame) -> (F64, F64) {
  (max(other.x - @right(), @x - other.right()), max(other.y - @bottom(), @y - other.bottom()))
}

pub fn Frame.is_within(self, distance: F64, other: Frame) -> Bool {
  (across, down) = @gaps(other)
  across < distance and down < distance
}

// The scale at which the frame fits in this much room, without being enlarged.
pub fn Frame.scale_to_fit(self, width: F64, height: F64) -> F64 {
  min(min(width / @width, height / @height), 1.0)
}

// The least frame that surrounds both.
pub fn Frame.joined(self, other: Frame) -> Frame {
  (x, y) = (min(@x, other.x), min(@y, other.y))
  (right, bottom) = (max(@right(), other.right()), max(@bottom(), other.bottom()))
  Frame { x, y, width: right - x, height: bottom - y }
}

pub fn bounds(frames: [Frame]) -> Frame? {
  var all = try frames.first()
  for frame in frames { all = all.joined(frame) }
  all
}

pub table Facing | dx: F64 | dy: F64 | degrees: Int {
  down           | 0.0     | 1.0     | 90
  right          | 1.0     | 0.0     | 0
  left           | -1.0    | 0.0     | 180
  up             | 0.0     | -1.0    | 270
}

// Where a wire meets a box.
pub data Socket { at: Point, facing: Facing }

// `share` is how far along that edge it is, from 0 to 1.
pub fn Frame.socket(self, facing: Facing, share: F64) -> Socket {
  at = match facing {
    :up => Point { x: @x + @width * share, y: @y }
    :down => Point { x: @x + @width * share, y: @bottom() }
    :left => Point { x: @x, y: @y + @height * share }
    :right => Point { x: @right(), y: @y + @height * share }
  }

  Socket { at, facing }
}

pub fn Socket.out(self, distance: F64) -> Point {
  Point { x: @at.x + @facing.dx * distance, y: @at.y + @facing.dy * distance }
}

pub data Route { start: Socket, finish: Socket }

// The four points of the Bézier curve between the stubs.
pub fn Route.curve(self) -> [Point; 4] {
  (from, to) = (@start.out(stub_length), @finish.out(stub_length))
  is_arch = @start.facing == @finish.facing
  reach = stub_length + if is_arch { 44.0 } else { min(from.distance_to(to) * 0.4, 140.0) }
  [from, @start.out(reach), @finish.out(reach), to]
}

// `t` goes from 0 to 1.
pub fn Route.point_at(self, t: F64) -> Point {
  s = 1.0 - t
  weights = [s * s * s, 3.0 * s * s * t, 3.0 * s * t * t, t * t * t]
  var x = 0.0, y = 0.0
  for at, point in @curve() {
    x += point.x * weights[at]
    y += point.y * weights[at]
  }

  Point { x, y }
}

pub fn Route.middle(self) -> Point { @point_at(0.5) }
