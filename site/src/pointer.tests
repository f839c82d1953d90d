// Steps with the mouse or a finger, for the tests that care just where it goes.
import test_tabs { BrowserTab, css }

// It's this many screen pixels from the target's top left corner.
pub data Place { target: Text, x: F64, y: F64 }

pub fn on_paper(x: F64, y: F64) -> Place { Place { target: css(".paper"), x, y } }

pub fn middle_of(tab: BrowserTab, target: Str) -> Place {
  size = tab.bounding_box(target)
  Place { target, x: size.width / 2.0, y: size.height / 2.0 }
}

pub fn near_corner(target: Str) -> Place { Place { target, x: 10.0, y: 10.0 } }

pub fn Place.plus(self, dx: F64, dy: F64) -> Place { Place { ..self, x: @x + dx, y: @y + dy } }

// The same point, but measured from the paper's corner, which no drag or zoom moves.
pub fn pinned(tab: BrowserTab, place: Place) -> Place {
  (it, paper) = (tab.bounding_box(place.target), tab.bounding_box(css(".paper")))
  on_paper(it.x + place.x - paper.x, it.y + place.y - paper.y)
}

fn press_at(tab: BrowserTab, place: Place) {
  tab.point_at(place.target, place.x, place.y)
  tab.pointer_down()
}

pub fn click_at(tab: BrowserTab, place: Place) {
  press_at(tab, place)
  tab.pointer_up()
}

// Presses and moves the mouse, and doesn't let go.
pub fn pull(tab: BrowserTab, from: Place, to: Place) {
  press_at(tab, from)
  tab.point_at(to.target, to.x, to.y)
}

pub fn drag(tab: BrowserTab, from: Place, to: Place) {
  pull(tab, from, to)
  tab.pointer_up()
}

// Puts a finger on the target's middle, and returns where on the paper that is.
pub fn touch(tab: BrowserTab, target: Str, finger: Int = 1) -> Place {
  middle = middle_of(tab, target)
  tab.finger_down(target, middle.x, middle.y, finger)
  pinned(tab, middle)
}

pub fn slide(tab: BrowserTab, to: Place, finger: Int = 1) {
  tab.finger_move(to.target, to.x, to.y, finger)
}
