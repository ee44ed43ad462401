// The screen that goes through the proposed order, a step at a time.
import icons { Icon }
import ../pictures/camera { Camera, drawing_height, drawing_width }
import ../pictures/drawing { Drawing }
import ../pictures/flowers { Thumbnail }
import ../pictures/room { Room }
import ../rules/order { Obstacle, propose }
import ../rules/piece { Piece }
import ../rules/plan { Plan }
import ../rules/ticks { tag_at }
import ../rules/verdict { Verdict }
import ../rules/warning { Warning }
import ../rules/warning_checks { step_warnings }
import ../state/studio
import ../state/typing
import ./banner { Banner }
import ./gauges { Gauges }
import ./switches { FoamSwitch }
import ./tick_notes { EarlyNotice, Tag }
import ./warning_list { Mark, StepLegend, WarningList }

pub view Walkthrough(on.leave) {
  live proposal = propose(studio.plan.rig, studio.plan.pieces)

  match @proposal {
    :order(pieces) => <Steps pieces={pieces}/>
    :blocked(obstacle) => <Blocked obstacle={obstacle} on.leave={on.leave()}/>
  }
}

view Blocked(obstacle: Obstacle, on.leave) {
  pieces = if obstacle is :bare_frame { [] } else { studio.plan.pieces }

  <section class="panel stage blocked">
    <Room plan={Plan { ..studio.plan, pieces }} foam={studio.foam}/>
    if obstacle is :bare_frame | :finished_frame {
      <Banner verdict={Verdict(studio.plan.rig, pieces, studio.units)}/>
    }
    <div>
      <h2>"No order can be proposed"</h2>
      <p>{obstacle.explanation}</p>
      <button class="primary" on.click={on.leave()}>"Back to the design"</button>
    </div>
  </section>
}

view Steps(pieces: [Piece]) {
  var tied: List<Piece> = []
  var is_playing = false

  // A new limit or an Undo can change the order while it's open. The steps that are done then end
  // at the first piece that hasn't been tied on. One that has is still there, ticked or not.
  live step = pieces.find_where(it => {
    not @tied.has(it) and not @tied.has(Piece { ..it, goes_last: not it.goes_last })
  }) else pieces.size

  live has_lost_steps = @step < @tied.size
  live so_far = Plan { ..studio.plan, pieces: pieces[..@step] }
  live warnings = step_warnings(studio.plan.rig, pieces)

  fn go_to(wanted: Int) { (@tied, @is_playing) = (pieces[..wanted], false) }

  fn play_or_pause() {
    if not @is_playing {
      @tied = if @step == pieces.size { [] } else { pieces[..@step] }
    }

    @is_playing = not @is_playing
  }

  task stop_at_lost_steps {
    run while @has_lost_steps

    @is_playing = false
  }

  task play {
    run while @is_playing

    while @step < pieces.size {
      await sleep(900ms)
      @tied = pieces[..min(@step + 1, pieces.size)]
    }

    @is_playing = false
  }

  <div class="workspace walkthrough">
    <section class="panel stage" aria-label="This step">
      <Banner verdict={Verdict(@so_far.rig, @so_far.pieces, studio.units)}/>
      <Room plan={@so_far} foam={studio.foam}/>
      <Instruction plan={@so_far}/>
      <div class="warnings" aria-live="polite">
        <WarningList notes={@warnings[@step].map(it => it.sentence(studio.units))}/>
      </div>
      if @has_lost_steps {
        <p id="changed" class="changed" role="alert">
          "The order has changed. Check the steps so far against what's on the frame."
        </p>
      }
      <div class="toolbar">
        <FoamSwitch/>
        <div class="row">
          <StepButton
            id="play"
            class="ghost"
            step={@step}
            disabled={pieces.is_empty()}
            on.press={play_or_pause()}
          >
            if @is_playing {
              <Icon name={icons.pause}/>"Pause"
            } else {
              <Icon name={icons.play}/>"Play"
            }
          </StepButton>
          <StepButton id="back" step={@step} disabled={@step == 0} on.press={go_to(@step - 1)}>
            "Back"
          </StepButton>
          <StepButton
            id="next"
            class="primary"
            step={@step}
            disabled={@step == pieces.size}
            on.press={go_to(@step + 1)}
          >
            "Next"
          </StepButton>
        </div>
      </div>
    </section>
    <aside class="panel tools" aria-label="Steps">
      <StepList pieces={pieces} warnings={@warnings} step={@step} on.choose={go_to(value)}/>
    </aside>
    <aside class="panel readout" aria-label="Loads">
      <Locator plan={@so_far}/>
      <Gauges plan={@so_far}/>
    </aside>
  </div>
}

// A button that moves on from `step`, unless its click enters a limit that takes that step back.
view StepButton(id: HtmlName, step: Int, on.press, children: view(), ...button) {
  var enters_limit = false
  var step_before = 0

  // The limit is entered as the button comes up. Any sooner, it could move that from under the
  // pointer.
  fn hold(event: PointerEvent) {
    @enters_limit = typing.is_under_way()
    if @enters_limit { event.prevent_default() }
  }

  fn release() {
    @step_before = step
    if @enters_limit { Window.focus(id) }
  }

  // A click that's made by a key has no count, and enters nothing.
  fn press(click: PointerEvent) {
    is_taken_back = click.click_count > 0 and step < @step_before
    if is_taken_back { Window.scroll_into_view("changed") } else { on.press() }
  }

  <button id={id} on.mousedown={hold(event)} on.mouseup={release()} on.click={press(event)} ...>
    children()
  </button>
}

view StepList(pieces: [Piece], warnings: [List<Warning>], step: Int, on.choose: Int) {
  <h2>"Proposed order"</h2>
  <p class="muted">
    "After each step, every hook is within its limit, with the foam all dry or all soaked."
    <StepLegend warnings={warnings}/>
  </p>
  <EarlyNotice steps={pieces}/>
  <ol>
    for number in 0..=pieces.size {
      <li>
        <StepButton
          id="step-{number}"
          class="plain"
          step={step}
          aria-pressed={number == step}
          on.press={on.choose(number)}
        >
          <b class.done={number <= step}>{number}</b>
          if not warnings[number].is_empty() { <Mark/> }
          if number == 0 {
            <span>"The bare frame"</span>
          } else {
            <div class="named">
              <span>{pieces[number - 1].name}</span>
              if tag_at(pieces, number - 1) is some(tag) { <Tag words={tag}/> }
            </div>
            <Thumbnail kind={pieces[number - 1].kind}/>
          }
        </StepButton>
      </li>
    }
  </ol>
}

view Instruction(plan: Plan) {
  (units, bounds) = (studio.units, plan.rig.shape.bounds())

  <hgroup class="instruction" aria-live="polite">
    if plan.pieces.last() is some(piece) {
      at = bounds.distances_to(piece.at.place())
      <h2>"{plan.pieces.size}. Tie on {piece.name}"</h2>
      <p>
        "{units.length_text(at.left)} from the left"
        if bounds.depth > 0 { " and {units.length_text(at.top)} from the top" }
        " of the plan"
      </p>
    } else {
      <h2>"Hang the bare frame"</h2>
      <p>"Attach every cable, and adjust them until the frame is level."</p>
    }
  </hgroup>
}

// A small plan, with a ring around the piece that was tied on last.
view Locator(plan: Plan) {
  camera = Camera.on(plan.rig)

  <svg
    class="locator"
    viewBox="0 0 {drawing_width} {drawing_height}"
    role="img"
    aria-label="The frame from above"
  >
    <Drawing plan={plan} camera={camera} foam={studio.foam} units={studio.units}>
      if plan.pieces.last() is some(piece) {
        spot = camera.spot(piece.at)
        <circle class="newest" cx={spot.x} cy={spot.y} r={58.0 * camera.piece_scale()}/>
      }
    </Drawing>
  </svg>
}
