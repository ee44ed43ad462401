// The screen where the frame is drawn and dressed.
import ../pictures/drawing { Legend }
import ../pictures/room { Room }
import ../rules/verdict { Verdict }
import ../state/hand
import ../state/sketch
import ../state/studio
import ./banner { Banner }
import ./board { Board }
import ./caution_list { CautionList }
import ./gauges { Gauges }
import ./inspector { Inspector }
import ./switches { FoamSwitch }
import ./tray { Tray }

pub view Design() {
  live plan = hand.preview.plan
  live verdict = Verdict(@plan.rig, @plan.pieces, studio.units)

  <div class="workspace">
    <section class="panel stage" aria-label="Plan">
      <Banner verdict={@verdict}/>
      <div class="toolbar"><FoamSwitch/><Legend/></div>
      <Board/>
      <Inspector/>
    </section>
    <aside class="panel tools" aria-label="Things to add" inert={sketch.is_drawing}><Tray/></aside>
    <aside class="panel readout" aria-label="Loads">
      <Room plan={@plan} foam={studio.foam}/>
      <Gauges plan={@plan}/>
      <CautionList/>
    </aside>
  </div>
}
