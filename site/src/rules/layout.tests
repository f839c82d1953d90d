import ./derive { derive }
import ./examples { Example }
import ./fixtures { AnyEnd, boxes, end, tangle, wired }

fn laid_out(drawn: Sketch) -> Layout { arrange(drawn, derive(drawn)) }

// The first box is 220 by 102 and at the origin. The second is 220 by 126.
fn route_to(x: Int, y: Int) -> Route {
  var drawn = wired(["A", "B"], [(end(0, "1"), end(1, "0..*"))])
  move_table(edit drawn, :entity(1), Spot { x, y })
  laid_out(drawn).routes[0]
}

fn socket(x: F64, y: F64, facing: Facing) -> Socket { Socket { at: Point { x, y }, facing } }

test "a wire joins the edges that face each other" {
  expect route_to(400, 0)
    == Route { start: socket(220.0, 51.0, :right), finish: socket(400.0, 63.0, :left) }
  expect route_to(0, -300)
    == Route { start: socket(110.0, 0.0, :up), finish: socket(110.0, -174.0, :down) }
  expect route_to(-400, 300)
    == Route { start: socket(110.0, 102.0, :down), finish: socket(-180.0, 363.0, :right) }
}

test "a wire arches over a box that's in its way" {
  route = laid_out(wired(["A", "B", "C"], [(end(0, "1"), end(2, "0..*"))])).routes[0]
  expect route == Route { start: socket(110.0, 0.0, :up), finish: socket(910.0, 0.0, :up) }
}

fn expect_tidy(placed: Layout) {
  for id, frame in placed.frames {
    expect placed.frames.all((other, it) => other == id or not frame.is_within(20.0, it))
  }

  ends = placed.routes.values().flat_map(route => [route.start.at, route.finish.at])
  expect ends.all(point => ends.count(other => other == point) == 1)
}

test "no table covers another, and no two wires share a socket" (wires: [(AnyEnd, AnyEnd)]) {
  expect_tidy(laid_out(tangle(wires)))
}

test "the examples are tidy" {
  for example in Example.all { expect_tidy(laid_out(example.sketch())) }
}

test "the bounds hold every box" {
  placed = laid_out(boxes(["A", "B"]))
  expect placed.bounds() == Frame { x: 0.0, y: 0.0, width: 620.0, height: 102.0 }
  expect laid_out(boxes([])).bounds() is none
}

test "a new box keeps its distance from every table" (wires: [(AnyEnd, AnyEnd)], x: i16, y: i16) {
  placed = laid_out(tangle(wires))
  seen = Frame { x: F64(x), y: F64(y), width: 1090.0, height: 590.0 }
  frame = placed.next_frame(seen, (1050.0, 526.0), 2, 130.0)
  expect placed.frames.all((_, it) => not frame.is_within(130.0, it))
}

test "a new box goes across before it goes down, and stays in view if it can" {
  placed = laid_out(boxes(["A"]))
  spots = [(1200.0, 1200.0), (400.0, 1200.0)].map(((width, height)) => {
    seen = Frame.around(Point { x: 110.0, y: 51.0 }, width, height)
    frame = placed.next_frame(seen, (width, height), 1, 130.0)
    (frame.x, frame.y)
  })

  expect spots == [(350.0, 0.0), (0.0, 232.0)]
}
