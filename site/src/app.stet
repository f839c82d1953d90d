import extra/panes { Pane, Panes }
import widgets/dialog
import widgets/toasts
import widgets/tooltips
import ./state/camera
import ./state/commands
import ./state/editor
import ./views/diagram { Diagram }
import ./views/guide { HelpDialog }
import ./views/inspector { Inspector }
import ./views/results { Results }
import ./views/toolbar { Toolbar }

// The tables begin with a third of the window.
var halves = [
  Pane { label: "Diagram", least: 200 },
  Pane { label: "Tables", size: (Window.size().1 / 3).clamp(200, 400), least: 120 },
]

view Page() {
  <div class="app" on.keydown={commands.press(event)}>
    <Toolbar/>
    <main>
      <Panes panes={@halves} is_stacked class="halves" on.resize={camera.refit()}>
        view pane(index) {
          if index == 0 { <Workspace/> } else { <Results/> }
        }
      </Panes>
    </main>
    if commands.is_help_open { <HelpDialog/> }
    <dialog.ConfirmDialog/>
    <toasts.ToastList class.raised={editor.is_explaining_refusal}/>
    <tooltips.Tooltips/>
  </div>
}

view Workspace() {
  <div class="workspace"><Diagram/><Inspector/></div>
}
