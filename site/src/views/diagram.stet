// The paper that the boxes and wires are drawn on.
import browser
import extra/gestures
import extra/zoomable/buttons
import ../state/camera
import ../state/dragging
import ../state/drawing
import ../state/editor
import ../state/pinching
import ./table_box { TableBox }
import ./wire_controls { WireControls }
import ./wires { WireLine }

pub view Diagram() {
  live placed = dragging.placed

  <section
    id="diagram"
    aria-label="Diagram"
    on.mount={pinching.listen(element)}
    on.wheel.prevent={camera.follow(gestures.wheel(event))}
  >
    <Paper/>
    <Hint/>
    <div
      class="drawing"
      style.translate="{camera.place.x}px {camera.place.y}px"
      style.scale="{camera.place.scale}"
      on.focusin={camera.follow_focus()}
    >
      <svg aria-hidden="true">
        for id, route in @placed.routes {
          <WireLine id={id} route={route} link={@placed.frames.get(:link(id))}/>
        }
      </svg>
      for id, route in @placed.routes { <WireControls id={id} route={route}/> }
      for shown in editor.current.schema.tables key shown.id {
        <TableBox shown={shown} frame={@placed.frames[shown.id]}/>
      }
      if dragging.loose_wire is some(wire) {
        <svg class="loose" aria-hidden="true">
          <line x1={wire.from.x} y1={wire.from.y} x2={wire.to.x} y2={wire.to.y}/>
        </svg>
      }
    </div>
    <buttons.Buttons
      can_zoom_in={camera.place.scale < camera.max_scale}
      can_zoom_out={true}
      on.zoom={if value == 0.0 { camera.fit() } else { camera.zoom_by(value.sqrt()) }}
    />
  </section>
}

view Hint() {
  if editor.current.sketch.entities.is_empty() {
    <p class="blank">
      <strong>"A blank sheet"</strong>
      <span>"Press Add box, or double-click anywhere, to draw your first kind of record."</span>
    </p>
  } else {
    <p class="hint wide-only">
      "Click a box or a wire to change it. Drag a + to draw a wire. Pick a dot to try deleting that row."
    </p>
  }
}

view Paper() {
  var pointers = gestures.Pointers.new()

  // The browser sends a dblclick to whatever got the second press, wherever the first one was.
  var clicks_in_a_row = 0

  task hear_other_presses {
    loop {
      await Window.wait_for_press_outside(".paper")
      @clicks_in_a_row = 0
    }
  }

  scale = camera.place.scale
  grid = scale * if scale > 0.7 { 20.0 } else if scale > 0.3 { 40.0 } else { 120.0 }

  <div
    class="paper"
    role="presentation"
    style.background-position="{camera.place.x}px {camera.place.y}px"
    style.background-size="{grid}px {grid}px"
    on.pointerdown={if event.button != 2 { @pointers.press(event) }}
    on.pointermove={
      if @pointers.move(event) is some(motion) and not pinching.is_pinch { camera.follow(motion) }
    }
    on.pointerup={@clicks_in_a_row = if @pointers.lift(event) { @clicks_in_a_row + 1 } else { 0 }}
    on.pointercancel={@pointers.cancel(event)}
    on.click={if @clicks_in_a_row >= 1 { editor.select(none) }}
    on.dblclick={if @clicks_in_a_row >= 2 { drawing.add_box(camera.point_of(event)) }}
  ></div>
}
