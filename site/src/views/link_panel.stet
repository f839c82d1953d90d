// The part of a wire's panel that edits its linking table.
import icons { Icon }
import ../rules/sketch { Wire }
import ../state/drawing
import ../state/editor
import ./field_list { FieldList }

fn rename(id: Int, name: Str) {
  editor.change(drawn => drawn.change_wire(id, it => it.link_name = name), source: "name")
}

pub view LinkPanel(id: Int, wire: Wire) {
  if wire.is_many_to_many() {
    <div id="linking-table" role="group" aria-label="Linking table">
      <h3>"Linking table"</h3>
      <label>
        "Name"
        <input
          placeholder="One row, such as Order line"
          maxlength="40"
          autocomplete="off"
          value={wire.link_name}
          on.input={rename(id, value)}
        />
      </label>
      <FieldList home={:link(id)} fields={wire.link_fields}><h3>"Fields"</h3></FieldList>
      <button aria-describedby="box-warning" on.click={drawing.make_box(id)}>
        <Icon name={icons.box}/>"Make it a box"
      </button>
      <p id="box-warning" class="muted">
        "A box can be wired to others. It has a key of its own, so the same pair may then occur twice."
      </p>
    </div>
  } else if not wire.link_name.is_blank() or not wire.link_fields.is_empty() {
    <p class="kept muted">
      "The linking table’s name and fields are kept. They return when both ends are Many again."
    </p>
  }
}
