import icons { Icon }
import ../state/editor
import ./parts { IconButton }

pub view Toolbar() {
  <header>
    <h1><img src="/icon.svg" alt="" width="26" height="26"/><span>"Data Model Sketchpad"</span></h1>
    <IconButton
      label="Undo"
      icon={icons.undo_2}
      disabled={not editor.history.can_undo()}
      on.click={editor.step_back()}
    />
    <IconButton
      label="Redo"
      icon={icons.redo_2}
      disabled={not editor.history.can_redo()}
      on.click={editor.step_forward()}
    />
  </header>
}
