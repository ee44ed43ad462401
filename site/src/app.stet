import icons { Icon }
import ./pictures/camera { Camera, drawing_height, drawing_width }
import ./pictures/drawing { Drawing }
import ./pictures/flowers { FlowerLibrary }
import ./state/studio
import ./views/switches { FoamSwitch, UnitSwitch }

view Page() {
  <div class="app">
    <FlowerLibrary/>
    <header class="masthead">
      <h1><Icon name={icons.flower}/>"Hanging Flower Frame Loads"</h1>
      <div class="row"><FoamSwitch/><UnitSwitch/></div>
    </header>
    <main>
      <svg id="board" viewBox="0 0 {drawing_width} {drawing_height}" role="img" aria-label="Plan">
        <Drawing
          plan={studio.plan}
          camera={Camera.on(studio.plan.rig.shape)}
          foam={studio.foam}
          units={studio.units}
        />
      </svg>
    </main>
  </div>
}
