// One table's made-up rows.
import fields
import extra/data_table
import ../rules/database { RowId, stand_in_of }
import ../rules/schema { Table }
import ../state/editor
import ./hues { hue_of }
import ./row_dot { RowDot }

// The columns are made as the page runs, so a line has only its row's number.
data Line { number: Int }
pub Line is fields.Fields

// A column's field is its position.
fn columns_for(table: Table) -> List<data_table.Column> {
  var columns: List<data_table.Column> = [
    data_table.Column { ..data_table.actions_column("Try deleting"), width: none },
  ]
  for position, column in table.columns {
    columns.push(data_table.column("{position}", column.name, has_data: false))
  }

  columns
}

pub view SampleTable(table: Table) {
  live lines = editor.current.database.rows_of(table.id).map(row => Line { number: row.number })
  live columns = columns_for(table)
  live grid = data_table.table(@lines, line => "{line.number}", @columns)

  <section
    class="sample tinted"
    class.linking={table.id is :link(_)}
    aria-label={table.name}
    style.--hue="{hue_of(table.id)}"
  >
    <h3>"{table.name} " <small>{@lines.size.with_noun("row", "rows")}</small></h3>
    <data_table.Table
      table={@grid}
      label="Rows of {table.name}"
      empty="No rows are left."
      cards={false}
    >
      view row(index, line) {
        id = RowId { home: table.id, number: line.record.number }
        fate = editor.fate_of(id)
        <data_table.TableRow
          table={@grid}
          index={index}
          row={line}
          class={if fate is some(it) { "fate-{it.name}" } else { none }}
          class.gone={fate is some(:picked | :cascade) and not editor.is_blocked}
        >
          view cell(_, field) {
            if field.to_int() is some(position) {
              // A click anywhere in the row does what its dot does.
              <div class="cell" role="presentation" on.click={editor.toggle_pick(id)}>
                <Cell row={id} position={position}/>
              </div>
            } else {
              <RowDot row={id}/>
            }
          }
        </data_table.TableRow>
      }
    </data_table.Table>
  </section>
}

view Cell(row: RowId, position: Int) {
  text = editor.current.short_cell(row, position) else "null"

  if editor.current.database.target(row, position) is some(target) {
    rule = editor.impact?.rule_at(row, position)
    becomes: Text? = match rule {
      some(:clear) if not editor.is_blocked => "null"
      some(:hand_over) if not editor.is_blocked =>
        editor.current.short_cell(stand_in_of(target.home), 0)
      else => none
    }

    <span
      class={
        if rule is some(it) { "reference tinted hit fate-{it.name}" } else { "reference tinted" }
      }
      class.cleared={becomes is not none}
      style.--hue="{hue_of(target.home)}"
      data-tip={editor.current.label(target)}
    >
      {text}
    </span>
    if rule is some(it) and becomes is some(next) {
      <span class="becomes fate-{it.name}">" → {next}"</span>
    }
  } else {
    <span class="value" class.muted={text == "null"}>{text}</span>
  }
}
