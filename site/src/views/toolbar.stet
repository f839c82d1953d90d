import icons { Icon }
import ../state/commands
import ../state/drawing
import ../state/editor
import ./parts { IconButton }
import ./sketch_menu { SketchMenu }

pub view Toolbar() {
  <header>
    <h1>
      <img src="/icon.svg" alt="" width="26" height="26"/>
      <span><span class="wide-only">"Data Model "</span>"Sketchpad"</span>
    </h1>
    <button class="primary" on.click={drawing.add_box_in_view()}>
      <Icon name={icons.plus}/>"Add box"
    </button>
    <SketchMenu/>
    <IconButton
      label="Undo"
      icon={icons.undo_2}
      disabled={not editor.history.can_undo()}
      on.click={editor.step_back()}
    />
    <IconButton
      label="Redo"
      icon={icons.redo_2}
      disabled={not editor.history.can_redo()}
      on.click={editor.step_forward()}
    />
    <IconButton label="Help" icon={icons.circle_question_mark} on.click={commands.show_help(true)}/>
  </header>
}
