// The screen where the frame is drawn and dressed.
import ../rules/verdict { Verdict }
import ../state/hand
import ../state/sketch
import ../state/studio
import ./banner { Banner }
import ./board { Board }
import ./gauges { Gauges }
import ./inspector { Inspector }
import ./switches { FoamSwitch }
import ./tray { Tray }

pub view Design() {
  live plan = hand.preview.plan
  live verdict = Verdict(@plan.rig, @plan.pieces, studio.units)

  <div class="workspace">
    <section class="panel stage" aria-label="Plan">
      <Banner verdict={@verdict}><FoamSwitch/></Banner>
      <Board/>
      <Inspector/>
    </section>
    <aside class="panel tools" aria-label="Things to add" inert={sketch.is_drawing}><Tray/></aside>
    <aside class="panel readout" aria-label="Loads"><Gauges plan={@plan}/></aside>
  </div>
}
