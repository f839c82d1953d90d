import extra/code_view
import ../rules/sql { Dialect }
import ../state/editor

var dialect = Dialect.postgres
var with_rows = false

pub view SqlOptions() {
  <label><input type="checkbox" checked={edit @with_rows}/>"With the rows"</label>
  <div class="segmented">
    for choice in Dialect.all {
      <button aria-pressed={choice == @dialect} on.click={@dialect = choice}>{choice.title}</button>
    }
  </div>
}

pub view SqlScript() {
  <code_view.Code
    text={sql.script(editor.current, @dialect, @with_rows)}
    language="sql"
    title="schema.sql"
  />
}
