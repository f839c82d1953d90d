// The panel beside the diagram.
import ../rules/sketch { Mark }
import ../state/editor
import ./entity_panel { EntityPanel }
import ./report { Report }
import ./wire_panel { WirePanel }
import ./wires { MarkIcon }

pub view Inspector() {
  <aside aria-label="Details" tabindex="-1">
    if editor.selection is some(:entity(id)) {
      <EntityPanel key={id} id={id}/>
    } else if editor.selection is some(:wire(id)) {
      <WirePanel key={id} id={id}/>
    } else if editor.preview is some(preview) {
      <Report preview={preview}/>
    } else {
      <Guide/>
    }
  </aside>
}

view Guide() {
  <h2>"Sketch it, then try to break it"</h2>
  <ol>
    <li><strong>"Add a box"</strong>" for each kind of record, and click it to give it fields."</li>
    <li><strong>"Drag its + handle"</strong>" onto another box to wire them together."</li>
    <li>
      <strong>"Click a wire"</strong>
      " to mark its ends. Reference columns and linking tables appear by themselves."
    </li>
    <li>
      <strong>"Pick a dot"</strong>
      " at the foot of a box. Each is a made-up row, and you’ll see what deleting it would do."
    </li>
  </ol>
  <ul aria-label="What the marks mean">
    for mark in Mark.all { <li><MarkIcon mark={mark}/>{mark.words}</li> }
  </ul>
}
