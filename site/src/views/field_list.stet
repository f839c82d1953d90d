// Edits the fields of a box or of a linking table.
import icons { Icon }
import ../rules/derive
import ../rules/schema { TableId }
import ../rules/sketch { DataType, Field }
import ../rules/table_fields
import ../state/editor
import ./parts { IconButton }

fn change(home: TableId, at: Int, make: fn(edit Field)) {
  editor.change(drawn => table_fields.change(edit drawn, home, fields => make(edit fields[at])))
}

fn rename(home: TableId, at: Int, name: Str) {
  editor.change_fields(home, :rename(at, name), source: "field {at + 1}")
}

fn choose_type(home: TableId, at: Int, chosen: DataType) {
  editor.stop_guessing(at)
  change(home, at, it => it.data_type = chosen)
}

fn add_field(home: TableId) {
  editor.change_fields(home, :add)
  Window.focus("field-{table_fields.of(editor.current.sketch, home).size}")

  // This shows the new field's Required and Unique too, which are just above the button.
  Window.scroll_into_view("add-field")
}

// `children` go above the fields, in the same columns.
pub view FieldList(home: TableId, fields: [Field], children: view()) {
  displaced = derive.displaced_references(editor.current.sketch, home)

  <div class="fields">
    children()
    for at, field in fields key at {
      <FieldRow home={home} at={at} field={field} displaced={displaced[at]}/>
    }
  </div>
  <button id="add-field" on.click={add_field(home)}><Icon name={icons.plus}/>"Add field"</button>
}

// `displaced` is what a reference is called now that this field has its name.
view FieldRow(home: TableId, at: Int, field: Field, displaced: Text?) {
  number = at + 1

  <input
    id="field-{number}"
    aria-label="Name of field {number}"
    aria-describedby={if displaced is none { none } else { "clash-{number}" }}
    placeholder="field"
    maxlength="40"
    autocomplete="off"
    value={field.name}
    on.input={rename(home, at, value)}
    on.keydown.enter={if not field.name.is_blank() { add_field(home) }}
  />
  <TypeSelect
    label="Type of field {number}"
    choices={DataType.all}
    chosen={field.data_type}
    on.choose={choose_type(home, at, value)}
    on.open={editor.stop_guessing(at)}
  />
  <IconButton
    label="Remove field {number}"
    icon={icons.x}
    on.click={
      // By a double click's second half, this same button belongs to the next field.
      if event.click_count <= 1 { editor.change_fields(home, :remove(at)) }
    }
  />
  <div class="marks">
    <label>
      <input
        type="checkbox"
        aria-label="Field {number} is required"
        checked={field.is_required}
        on.change={change(home, at, it => it.is_required = checked)}
      />
      "Required"
    </label>
    <label>
      <input
        type="checkbox"
        aria-label="Field {number} is unique"
        aria-describedby={if field.can_be_unique() { none } else { "lapsed-{number}" }}
        disabled={not field.can_be_unique()}
        checked={field.is_unique and field.can_be_unique()}
        on.change={change(home, at, it => it.is_unique = checked)}
      />
      "Unique"
    </label>
  </div>
  if not field.can_be_unique() {
    <p id="lapsed-{number}" class="lapsed muted">
      "A boolean has only two values, so it can’t be unique."
    </p>
  }
  if displaced is some(name) {
    <p id="clash-{number}" class="clash muted">
      "A wire already makes this column, now called " <code>{name}</code>
      ". You can remove this field."
    </p>
  }
}

// A browser reports no change if the same type is chosen again, so `on.open` may be the only sign.
pub view TypeSelect(
  label: Str,
  choices: [DataType],
  chosen: DataType,
  on.choose: DataType,
  on.open,
) {
  <select
    aria-label={label}
    value={chosen}
    on.change={on.choose(value)}
    on.mousedown={on.open()}
    on.keydown={if event.key is "Enter" | " " { on.open() }}
  >
    for choice in choices { <option value={choice.name}>{choice.name}</option> }
  </select>
}
