// Wires, in crow's foot notation.
import ../rules/geometry { Frame, Route }
import ../rules/sketch { Mark }
import ../state/editor

// `link` is where the wire's linking table is, if it has one.
pub view WireLine(id: Int, route: Route, link: Frame?) {
  wire = editor.current.sketch.wires[id]

  crossing = editor.impact?.crossing(editor.current.schema.foreign_keys_of(id))

  <g class={if crossing is some(it) { "wire fate-{it.fate.name}" } else { "wire" }}>
    if link is some(frame) {
      (from, to) = (route.middle(), frame.middle())
      <line class="tether" x1={from.x} y1={from.y} x2={to.x} y2={to.y}/>
    }
    <Curve
      route={route}
      class="halo"
      class.selected={editor.selection == :wire(id)}
      on.click={editor.select(:wire(id))}
    />
    <Curve route={route} class="line"/>
    if crossing is some(it) and not editor.is_blocked {
      <Curve
        key={editor.impact?.picked}
        route={route}
        class="pulse"
        class.backward={it.from == :finish}
      />
    }
    for at, (socket, end) in [(route.start, wire.start), (route.finish, wire.finish)] key at {
      <g transform="translate({socket.at.x} {socket.at.y}) rotate({socket.facing.degrees})">
        <MarkShape mark={end.mark()}/>
      </g>
    }
  </g>
}

view Curve(route: Route, ...path) {
  [a, b, c, d] = route.curve()
  (from, to) = (route.start.at, route.finish.at)
  <path
    d="M{from.x} {from.y}L{a.x} {a.y}C{b.x} {b.y} {c.x} {c.y} {d.x} {d.y}L{to.x} {to.y}"
    role="presentation"
    ...
  />
}

pub view MarkIcon(mark: Mark) {
  <svg class="mark-icon" viewBox="-36 -10 36 20" aria-hidden="true">
    <g transform="rotate(180)"><path d="M0 0H36"/><MarkShape mark={mark}/></g>
  </svg>
}

// The box is to the left of the origin. The sign nearer to it is the most, and the other the least.
view MarkShape(mark: Mark) {
  <g class="mark">
    if mark.is_many {
      <path class="many" d="M0 -8L14 0L0 8"/>
    } else {
      <path class="one" d="M11 -7V7"/>
    }
    if mark.is_required {
      <path class="required" d="M18 -7V7"/>
    } else {
      <circle class="optional" cx="21" r="5"/>
    }
  </g>
}
