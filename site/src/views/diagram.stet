// The paper that the boxes and wires are drawn on.
import browser
import extra/gestures
import extra/zoomable/buttons
import ../state/camera
import ../state/editor
import ../state/presses
import ./table_box { TableBox }
import ./wire_controls { WireControls }
import ./wires { WireLine }

pub view Diagram() {
  live placed = presses.placed

  <section
    id="diagram"
    aria-label="Diagram"
    on.mount={presses.listen_for_pinches(element)}
    on.wheel.prevent={camera.follow(gestures.wheel(event))}
  >
    <Paper/>
    <Hint/>
    <div
      class="drawing"
      style.translate="{camera.place.x}px {camera.place.y}px"
      style.scale="{camera.place.scale}"
      on.focusin={camera.follow_focus()}
    >
      <svg aria-hidden="true">
        for id, route in @placed.routes {
          <WireLine id={id} route={route} link={@placed.frames.get(:link(id))}/>
        }
      </svg>
      for id, route in @placed.routes { <WireControls id={id} route={route}/> }
      for table in editor.current.schema.tables key table.id {
        <TableBox table={table} frame={@placed.frames[table.id]}/>
      }
      if presses.loose_wire is some(wire) {
        <svg class="loose" aria-hidden="true">
          <line x1={wire.from.x} y1={wire.from.y} x2={wire.to.x} y2={wire.to.y}/>
        </svg>
      }
    </div>
    <buttons.Buttons
      can_zoom_in={camera.place.scale < camera.max_scale}
      can_zoom_out={true}
      on.zoom={zoom_from_button(value)}
    />
  </section>
}

// Show all sends 0. The other buttons send 2 or a half, which is too large a step for a diagram, so
// here it takes two presses to double or halve the zoom.
fn zoom_from_button(factor: F64) {
  if factor == 0.0 { camera.fit() } else { camera.zoom_by(factor.sqrt()) }
}

view Hint() {
  if editor.current.sketch.entities.is_empty() {
    <p class="blank">
      <strong>"A blank sheet"</strong>
      <span>"Press Add box, or double-click anywhere, to draw your first kind of record."</span>
    </p>
  } else {
    <p class="hint wide-only">
      "Click a box or a wire to change it. Drag a + to draw a wire. Pick a dot to try deleting that row."
    </p>
  }
}

view Paper() {
  scale = camera.place.scale
  grid = scale * if scale > 0.7 { 20.0 } else if scale > 0.3 { 40.0 } else { 120.0 }

  <div
    class="paper"
    role="presentation"
    style.background-position="{camera.place.x}px {camera.place.y}px"
    style.background-size="{grid}px {grid}px"
    on.pointerdown={presses.press_paper(event)}
    on.pointermove={presses.move_on_paper(event)}
    on.pointerup={presses.release_paper(event)}
    on.pointercancel={presses.cancel_on_paper(event)}
    on.click={presses.click_paper()}
    on.dblclick={presses.double_click_paper(event)}
  ></div>
}
