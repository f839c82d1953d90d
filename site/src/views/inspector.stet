// The panel beside the diagram.
import ../state/editor
import ./entity_panel { EntityPanel }
import ./guide { Guide }
import ./report { Report }
import ./wire_panel { WirePanel }

pub view Inspector() {
  <aside id="details" aria-label="Details" tabindex="-1">
    if editor.selection is some(:entity(id)) {
      <EntityPanel key={id} id={id}/>
    } else if editor.selection is some(:wire(id)) {
      <WirePanel key={id} id={id}/>
    } else if editor.impact is some(impact) {
      <Report impact={impact}/>
    } else {
      <Guide/>
    }
  </aside>
}
