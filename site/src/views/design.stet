// The screen where the frame is drawn and dressed.
import ../pictures/camera { Camera, drawing_height, drawing_width }
import ../pictures/drawing { Drawing }
import ../rules/verdict { Verdict }
import ../state/studio
import ./banner { Banner }
import ./gauges { Gauges }
import ./switches { FoamSwitch }

pub view Design() {
  <div class="workspace">
    <section class="panel stage" aria-label="Plan">
      <Banner verdict={Verdict(studio.plan.rig, studio.plan.pieces, studio.units)}>
        <FoamSwitch/>
      </Banner>
      <svg id="board" viewBox="0 0 {drawing_width} {drawing_height}" role="img" aria-label="Plan">
        <Drawing
          plan={studio.plan}
          camera={Camera.on(studio.plan.rig.shape)}
          foam={studio.foam}
          units={studio.units}
        />
      </svg>
    </section>
    <aside class="panel readout"><Gauges plan={studio.plan}/></aside>
  </div>
}
