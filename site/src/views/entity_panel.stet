// Edits a box: its name, its key and its fields.
import icons { Icon }
import widgets/menus
import ../rules/sketch { Entity, key_types }
import ../state/drawing
import ../state/editor
import ./field_list { FieldList, TypeSelect }
import ./parts { Panel }

fn change(id: Int, make: fn(edit Entity), source: Text? = none) {
  editor.change(drawn => drawn.change_entity(id, make), source)
}

pub view EntityPanel(id: Int) {
  entity = editor.current.sketch.entities.get(id) else return

  <Panel kind="Box" title={entity.title()} on.close={editor.select(none)}>
    <label>
      "Name"
      <input
        id="entity-name"
        placeholder="One record, such as Invoice"
        maxlength="40"
        autocomplete="off"
        value={entity.name}
        on.input={change(id, it => it.name = value, source: "name")}
      />
    </label>
    <FieldList home={:entity(id)} fields={entity.fields}>
      <h3>"Key and fields"</h3>
      <input
        aria-label="Name of the key"
        placeholder="id"
        maxlength="40"
        value={entity.primary_key.name}
        on.input={change(id, it => it.primary_key.name = value, source: "key")}
      />
      <TypeSelect
        label="Type of the key"
        choices={key_types}
        chosen={entity.primary_key.data_type}
        on.choose={change(id, it => it.primary_key.data_type = value)}
      />
      <Icon name={icons.key_round} class="key"/>
    </FieldList>
    <menus.Menu id="wire-to">
      view label() { <Icon name={icons.spline}/>"Wire to…" }
      for other, target in editor.current.sketch.entities {
        <menus.MenuItem on.click={drawing.add_wire(id, other)}>
          if other == id { "Itself" } else { {target.title()} }
        </menus.MenuItem>
      }
    </menus.Menu>
    <button class="ghost danger" on.click={editor.remove_selected()}>
      <Icon name={icons.trash}/>"Remove box"
    </button>
  </Panel>
}
