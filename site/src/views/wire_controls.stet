// The buttons that lie on a wire: a tag in its middle, and a menu over each of its marks.
import widgets/menus
import ../rules/geometry { Point, Route }
import ../rules/sketch { Mark, Side, Wire }
import ../rules/wording
import ../state/editor
import ./wires { MarkIcon }

pub view WireControls(id: Int, route: Route) {
  wire = editor.current.sketch.wires[id]

  <MarkMenu id={id} wire={wire} side={:start} at={route.start.out(15.0)}/>
  <Tag id={id} wire={wire} at={route.middle()}/>
  <MarkMenu id={id} wire={wire} side={:finish} at={route.finish.out(15.0)}/>
}

// The tag gives the wire's rules, or what the previewed deletion does by way of it.
view Tag(id: Int, wire: Wire, at: Point) {
  foreign_keys = editor.current.schema.foreign_keys_of(id)

  <button
    class="plain tag"
    aria-label="Edit wire {wording.title(editor.current.sketch, wire)}"
    data-stands-for={editor.Selection.wire(id).token()}
    style.left="{at.x}px"
    style.top="{at.y}px"
    on.click={editor.select(:wire(id))}
  >
    if editor.impact is some(impact) and impact.crossing(foreign_keys) is some(it) {
      <span class="crossed fate-{it.fate.name}">{wording.crossing(impact, it)}</span>
    } else {
      <span>{Set.of(foreign_keys.map(it => it.reference.on_delete.words)).keys().join(" · ")}</span>
    }
  </button>
}

view MarkMenu(id: Int, wire: Wire, side: Side, at: Point) {
  drawn = editor.current.sketch
  meaning = wording.sentence(drawn, wire, side)

  <menus.Menu
    class="plain mark-button"
    aria-label={meaning}
    data-tip={meaning}
    style.left="{at.x}px"
    style.top="{at.y}px"
  >
    view label() {}
    for mark in Mark.all {
      <menus.RadioItem
        checked={mark == wire.end(side).mark()}
        on.click={editor.change_end(id, side, it => it.set_mark(mark))}
      >
        <MarkIcon mark={mark}/>
        {wording.sentence(drawn, marked(copy wire, side, mark), side)}
      </menus.RadioItem>
    }
  </menus.Menu>
}

fn marked(take wire: Wire, side: Side, mark: Mark) -> Wire {
  wire.end(side).set_mark(mark)
  wire
}
