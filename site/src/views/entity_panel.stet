// Edits a box: its name, its key and its fields.
import icons { Icon }
import widgets/menus
import ../rules/derive
import ../rules/sketch { DataType, Entity, Field, key_types }
import ../state/drawing
import ../state/editor
import ./parts { IconButton, Panel }

fn change(id: Int, make: fn(edit Entity), field: Text? = none) {
  editor.change(drawn => drawn.change_entity(id, make), field)
}

fn add_field(id: Int) {
  change(id, it => it.fields.push(Field { name: "" }))
  Window.focus("field-{editor.current.sketch.entities[id].fields.size}")
}

pub view EntityPanel(id: Int) {
  entity = editor.current.sketch.entities.get(id) else return
  displaced = derive.displaced_references(editor.current.sketch, :entity(id))

  <Panel kind="Box" title={entity.title()} on.close={editor.select(none)}>
    <label>
      "Name"
      <input
        id="entity-name"
        placeholder="One record, such as Invoice"
        maxlength="40"
        autocomplete="off"
        value={entity.name}
        on.input={change(id, it => it.name = value, "name")}
      />
    </label>
    <div class="fields">
      <h3>"Key and fields"</h3>
      <input
        aria-label="Name of the key"
        placeholder="id"
        maxlength="40"
        value={entity.primary_key.name}
        on.input={change(id, it => it.primary_key.name = value, "key")}
      />
      <TypeSelect
        label="Type of the key"
        choices={key_types}
        chosen={entity.primary_key.data_type}
        on.choose={change(id, it => it.primary_key.data_type = value)}
      />
      <Icon name={icons.key_round} class="key"/>
      for at, field in entity.fields key at {
        <FieldRow id={id} at={at} field={field} displaced={displaced[at]}/>
      }
    </div>
    <button on.click={add_field(id)}><Icon name={icons.plus}/>"Add field"</button>
    <menus.Menu id="wire-to">
      view label() { <Icon name={icons.spline}/>"Wire to…" }
      for other, target in editor.current.sketch.entities {
        <menus.MenuItem on.click={drawing.add_wire(id, other)}>
          if other == id { "Itself" } else { {target.title()} }
        </menus.MenuItem>
      }
    </menus.Menu>
    <button class="ghost danger" on.click={editor.remove_selected()}>
      <Icon name={icons.trash}/>"Remove box"
    </button>
  </Panel>
}

// `displaced` is what a reference is called now that this field has its name.
view FieldRow(id: Int, at: Int, field: Field, displaced: Text?) {
  number = at + 1

  <input
    id="field-{number}"
    aria-label="Name of field {number}"
    aria-describedby={if displaced is none { none } else { "clash-{number}" }}
    placeholder="field"
    maxlength="40"
    autocomplete="off"
    value={field.name}
    on.input={change(id, it => it.fields[at].name = value, "field {number}")}
    on.keydown.enter={if not field.name.is_blank() { add_field(id) }}
  />
  <TypeSelect
    label="Type of field {number}"
    choices={DataType.all}
    chosen={field.data_type}
    on.choose={change(id, it => it.fields[at].data_type = value)}
  />
  <IconButton
    label="Remove field {number}"
    icon={icons.x}
    on.click={
      // By a double click's second half, this same button belongs to the next field.
      if event.click_count <= 1 { change(id, it => _ = it.fields.remove(at)) }
    }
  />
  <div class="marks">
    <label>
      <input
        type="checkbox"
        aria-label="Field {number} is required"
        checked={field.is_required}
        on.change={change(id, it => it.fields[at].is_required = checked)}
      />
      "Required"
    </label>
    <label>
      <input
        type="checkbox"
        aria-label="Field {number} is unique"
        aria-describedby={if field.can_be_unique() { none } else { "lapsed-{number}" }}
        disabled={not field.can_be_unique()}
        checked={field.is_unique and field.can_be_unique()}
        on.change={change(id, it => it.fields[at].is_unique = checked)}
      />
      "Unique"
    </label>
  </div>
  if not field.can_be_unique() {
    <p id="lapsed-{number}" class="lapsed muted">
      "A boolean has only two values, so it can’t be unique."
    </p>
  }
  if displaced is some(name) {
    <p id="clash-{number}" class="clash muted">
      "A wire already makes this column, now called " <code>{name}</code>
      ". You can remove this field."
    </p>
  }
}

view TypeSelect(label: Str, choices: [DataType], chosen: DataType, on.choose: DataType) {
  <select aria-label={label} value={chosen} on.change={on.choose(value)}>
    for choice in choices { <option value={choice.name}>{choice.name}</option> }
  </select>
}
