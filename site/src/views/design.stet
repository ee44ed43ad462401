// The screen where the frame is drawn and dressed.
import widgets/toasts
import ../pictures/drawing { Legend }
import ../pictures/room { Room }
import ../rules/rescue
import ../rules/verdict { Verdict }
import ../rules/warning { finished_notes }
import ../rules/warning_checks { finished_warnings }
import ../state/hand
import ../state/sketch
import ../state/steering
import ../state/studio
import ./banner { Banner }
import ./board { Board }
import ./gauges { Gauges }
import ./inspector { Inspector }
import ./switches { FoamSwitch }
import ./tray { Tray }
import ./warning_list { WarningList }

pub view Design() {
  live plan = hand.preview.plan
  live verdict = Verdict(@plan.rig, @plan.pieces, studio.units)

  // These follow the plan and not a drag's preview of it, to keep dragging quick.
  live warnings = finished_warnings(studio.plan.rig, studio.plan.pieces)

  <div class="workspace">
    <section class="panel stage" aria-label="Plan" on.keydown={steering.hear(event)}>
      <Banner verdict={@verdict} keeps_height={hand.held is not none}>
        if @verdict.tone is :danger and not @plan.pieces.is_empty() and not sketch.is_drawing {
          <button class="small" on.click={rebalance()}>"Rebalance"</button>
        }
      </Banner>
      <div class="toolbar"><FoamSwitch/><Legend/></div>
      <Board/>
      <Inspector/>
    </section>
    <aside
      class="panel tools"
      aria-label="Things to add"
      inert={sketch.is_drawing}
      on.keydown={steering.hear(event)}
    >
      <Tray/>
    </aside>
    <aside class="panel readout" aria-label="Loads">
      <Room plan={@plan} foam={studio.foam}/>
      <Gauges plan={@plan}/>
      <WarningList notes={finished_notes(@warnings, studio.units)}/>
    </aside>
  </div>
}

fn rebalance() {
  var moved: Size? = none
  studio.change(it => moved = rescue.rebalance(edit it))
  index = moved else {
    is_partial = studio.plan.pieces.size > rescue.max_tried
    scope = if is_partial { " Only the six heaviest pieces were tried." } else { "" }
    advice = "No single move was found.{scope} Take some weight off, or add or move a cable."
    return toasts.show(advice, kind: :warning)
  }

  piece = studio.plan.pieces[index]
  toasts.show("{piece.name} was moved, and every hook is now within its limit.", kind: :success)
  studio.select(:piece(index))
}
