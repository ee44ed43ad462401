// The load sheet, which is printed for the venue's rigger.
import icons { Icon }
import locale
import ../pictures/camera { Camera, drawing_height, drawing_width }
import ../pictures/drawing { Drawing, marks_on }
import ../pictures/numbering { Label, labels_for }
import ../rules/order { Proposal, propose }
import ../rules/plan { Plan }
import ../rules/schedules {
  cable_schedule, force_schedule, hook_schedule, piece_schedule, step_schedule,
}
import ../rules/verdict { Verdict }
import ../rules/warning { Warning, finished_notes, step_notes, warning_notice }
import ../rules/warning_checks { finished_warnings, step_warnings }
import ../state/studio
import ../state/typing
import ./banner { Banner }
import ./schedule_table { ScheduleTable }
import ./tick_notes { EarlyNotice }
import ./warning_list { Mark, StepLegend, WarningList }

pub view Sheet() {
  live proposal = propose(studio.plan.rig, studio.plan.pieces)

  // If there's an order, the pieces are numbered by it.
  live plan = if @proposal is :order(pieces) { Plan { ..studio.plan, pieces } } else { studio.plan }
  live when_finished = finished_warnings(@plan.rig, @plan.pieces)
  live at_steps = if @proposal is :order(pieces) { step_warnings(@plan.rig, pieces) } else { [] }

  <div class="desk">
    <Particulars/>
    <article class="sheet light">
      <Heading/>
      <Banner verdict={Verdict(@plan.rig, @plan.pieces, studio.units)}>
        if warning_notice(@when_finished, @at_steps) is some(notice) {
          <p class="notice"><Mark/>{notice}</p>
        }
        if typing.refusal is some(refusal) {
          // On a narrow screen, the field may have been far down the page.
          <p id="refusal" class="refusal" on.mount={Window.scroll_into_view("refusal")}>
            <Mark/>{refusal}
          </p>
        }
      </Banner>
      <NumberedPlan plan={@plan}/>
      <Hooks plan={@plan} warnings={@when_finished}/>
      if @plan.rig.has_placed_hook() { <Slants plan={@plan}/> }
      <section id="pieces">
        <h3>"What hangs from the hooks"</h3>
        <ScheduleTable
          label="Pieces"
          schedule={piece_schedule(@plan.rig, @plan.pieces, studio.units)}
        />
      </section>
      <Order proposal={@proposal} warnings={@at_steps}/>
      <Review/>
    </article>
  </div>
}

view Particulars() {
  <aside class="panel particulars" aria-label="About this sheet">
    <label>
      "Event and venue"
      <input
        maxlength="80"
        value={studio.plan.title}
        on.change={studio.change(it => it.title = value)}
      />
    </label>
    <label>
      "Notes for the rigger"
      <textarea
        rows="4"
        value={studio.plan.notes}
        on.change={studio.change(it => it.notes = value)}
      ></textarea>
    </label>
    <button class="primary" on.click={Window.print()}>
      <Icon name={icons.printer}/>"Print the sheet"
    </button>
  </aside>
}

view Heading() {
  var today = locale.local_date(Clock.now())

  <hgroup>
    <p class="kicker">"Load sheet, for the venue's rigger to review"</p>
    <h2>
      if studio.plan.title.is_blank() { "Hanging flower frame" } else { {studio.plan.title} }
    </h2>
    <p>
      if @today is some(day) { "Prepared {locale.date(day)}. " }
      "Weights are in {studio.units.weight}, and places in {studio.units.length} from the frame's left and top."
      if studio.plan.rig.has_placed_hook() {
        " The drop from the hooks to the frame is {studio.units.length_text(studio.plan.rig.drop)}."
      }
    </p>
    if not studio.plan.notes.is_blank() { <p class="notes">{studio.plan.notes}</p> }
  </hgroup>
}

view NumberedPlan(plan: Plan) {
  camera = Camera.on(plan.rig)
  marks = marks_on(plan, camera, :soaked, studio.units)
  labels = labels_for(plan.pieces.map(it => camera.spot(it.at)), marks)

  <figure>
    <svg
      viewBox="0 0 {drawing_width} {drawing_height}"
      role="img"
      aria-label="The frame from above"
    >
      <Drawing plan={plan} camera={camera} foam={:soaked} units={studio.units}>
        view below() { <Leaders labels={labels.filter(it => it.is_aside())}/> }
        for index, label in labels key index {
          spot = label.number.middle
          <text class="piece-number" x={spot.x} y={spot.y}>{index + 1}</text>
        }
      </Drawing>
    </svg>
    <figcaption>
      "Seen from above, with the foam soaked. The quartered circle is the center of gravity."
      if labels.any(it => it.is_aside()) { " A number that's moved aside has a line to its piece." }
      if plan.rig.has_placed_hook() {
        " Round marks are hooks, and square ones are where their cables meet the frame."
      }
    </figcaption>
  </figure>
}

view Leaders(labels: [Label]) {
  <g>
    for index, label in labels key index {
      (from, to) = (label.piece, label.number.edge_toward(label.piece))
      <g class="leader">
        <line x1={from.x} y1={from.y} x2={to.x} y2={to.y}/><circle cx={from.x} cy={from.y} r="4"/>
      </g>
    }
  </g>
}

view Hooks(plan: Plan, warnings: [Warning]) {
  schedule = hook_schedule(plan.rig, plan.pieces, studio.units)

  <section id="hooks" class.totaled={not plan.rig.has_placed_hook()}>
    <h3>"Estimated load on each hook"</h3>
    <ScheduleTable label="Hooks" schedule={schedule}/>
    <p>
      "“If uneven” is the most that a hook could take with uneven cables and uneven watering together: with any cable lengths, and every piece tied on and anywhere from dry to soaked. It can be too high if a piece hangs outside the cables."
      if plan.rig.hooks().any(it => it.cables.size > 1) {
        " It can be too high for a shared hook, too."
      }
      if not schedule.marks.is_empty() {
        " A figure that's over its hook's limit is marked"<Mark/>"."
      }
    </p>
    <WarningList notes={finished_notes(warnings, studio.units)}/>
  </section>
}

view Slants(plan: Plan) {
  <section id="forces" class="totaled">
    <h3>"Weight and sideways pull on each hook"</h3>
    <p>
      "A hook's load is these two added as forces, so the loads can come to more than the total weight."
    </p>
    <ScheduleTable label="Forces" schedule={force_schedule(plan.rig, plan.pieces, studio.units)}/>
  </section>
  <section id="cables">
    <h3>"Cables"</h3>
    <ScheduleTable label="Cables" schedule={cable_schedule(plan.rig, plan.pieces, studio.units)}/>
  </section>
}

view Order(proposal: Proposal, warnings: [List<Warning>]) {
  <section id="steps" class.crowded={studio.plan.rig.hooks().size > 9}>
    <h3>"Proposed order"</h3>
    match proposal {
      :order(pieces) => {
        <p>"Each hook's load after each step, dry / soaked."<StepLegend warnings={warnings}/></p>
        <EarlyNotice steps={pieces}/>
        <ScheduleTable
          label="Steps"
          schedule={step_schedule(studio.plan.rig, pieces, studio.units, warnings: warnings)}
        />
        <WarningList notes={step_notes(warnings, studio.units)}/>
      }
      :blocked(obstacle) => <p class="no-order">
        "No order can be proposed. {obstacle.explanation}"
      </p>
    }
  </section>
}

view Review() {
  <section>
    <h3>"What these estimates assume"</h3>
    <ul>
      <li>
        "The frame is rigid, and its weight is spread evenly along its border. It's held level, just where it's drawn. Twisting isn't checked."
      </li>
      <li>
        "The cables are evenly adjusted and equally stretchy, and each carries the weight that it would if it were upright. Its tension is that weight times its length over the drop."
      </li>
      <li>
        "A hook's load is its cables' tensions added as forces, so opposite sideways pulls cancel."
        if not studio.plan.rig.has_placed_hook() {
          " Here, each cable runs straight up to its own hook."
        }
      </li>
      <li>
        "The weights and limits are as the florist entered them. No safety factor has been added."
      </li>
      <li>
        "Nothing is allowed for hoisting, wind or knocks. The frame's and cables' strength isn't checked."
      </li>
    </ul>
    <div class="signatures">
      <span>"Reviewed by"</span><span>"Signature"</span><span>"Date"</span>
    </div>
  </section>
}
