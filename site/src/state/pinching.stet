// Two fingers on the diagram zoom it, whatever they land on.
import browser
import extra/gestures
import ./camera
import ./dragging

var fingers = gestures.Pointers.new()

// This lasts until all the fingers have lifted, so that the last of them drags nothing.
pub var is_pinch = false

// These capture, so they hear of a finger before whatever it's on, which can't hide it from them.
pub fn listen(diagram: HTMLElement) {
  diagram.on_pointerdown(it => press(it), capture: true)
  diagram.on_pointermove(it => move(it), capture: true)
  diagram.on_pointerup(it => @fingers.cancel(on_paper(it)), capture: true)
  diagram.on_pointercancel(it => @fingers.cancel(on_paper(it)), capture: true)
}

fn press(event: browser.PointerEvent) {
  // A finger can lift unheard, if what it was on has been removed.
  if event.is_primary { @fingers = gestures.Pointers.new() }
  @is_pinch = @fingers.count() > 0
  if @is_pinch { dragging.cancel() }
  if event.pointer_type == "touch" { @fingers.press(on_paper(event)) }
}

fn move(event: browser.PointerEvent) {
  if @fingers.count() == 0 { return }
  if @fingers.move(on_paper(event)) is some(motion) and @is_pinch { camera.follow(motion) }
}

fn on_paper(event: browser.PointerEvent) -> PointerEvent {
  paper = camera.viewport()
  (x, y) = (event.client_x - paper.x, event.client_y - paper.y)
  PointerEvent { id: event.pointer_id, x, y, touch: true }
}
