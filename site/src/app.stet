import extra/panes { Pane, Panes }
import widgets/tooltips
import ./state/camera
import ./views/diagram { Diagram }
import ./views/results { Results }

const halves = [
  Pane { label: "Diagram", least: 200 },
  Pane { label: "Tables", size: 296, least: 120 },
]

view Page() {
  <div class="app">
    <main>
      <Panes panes={halves} is_stacked on.resize={camera.refit()}>
        view pane(index) {
          if index == 0 { <Diagram/> } else { <Results/> }
        }
      </Panes>
    </main>
    <tooltips.Tooltips/>
  </div>
}
