// Each hook's load beside its limit, dry and soaked.
import ../rules/hook { hook_name }
import ../rules/piece { Foam }
import ../rules/plan { Plan }
import ../rules/reading { Reading }
import ../rules/units { tenths_text }
import ../state/studio
import ./fields { LimitField }

// The limit is marked this far along a bar, which leaves room to show an overload.
const limit_percent = 80

pub view Gauges(plan: Plan) {
  live dry = Reading(plan.rig, plan.pieces, :dry, studio.units)
  live soaked = Reading(plan.rig, plan.pieces, :soaked, studio.units)
  live shown = if studio.foam is :dry { @dry } else { @soaked }

  <section class="gauges" aria-label="Hook loads">
    <header><h2>"Hook loads"</h2><small class="muted">"Venue's limit"</small></header>
    if plan.rig.cables.is_empty() { <p class="muted">"There are no cables yet."</p> }
    <ul>
      for index, hook in plan.rig.hooks() key index {
        <li>
          <b class="letter strain-{@shown.hook(index)?.strain.name else "unknown"}">
            {hook_name(index)}
          </b>
          <div>
            <Bar foam={:dry} reading={@dry} hook={index} limit={hook.limit}/>
            <Bar foam={:soaked} reading={@soaked} hook={index} limit={hook.limit}/>
          </div>
          <LimitField cable={hook.cables[0]} hidden_label="Limit of hook {hook_name(index)}"/>
        </li>
      }
    </ul>
    <dl class="totals">
      <Total label="Dry total" tenths={@dry.total_tenths}/>
      <Total label="Water" tenths={@soaked.total_tenths - @dry.total_tenths}/>
      <Total label="Soaked total" tenths={@soaked.total_tenths}/>
    </dl>
  </section>
}

view Bar(foam: Foam, reading: Reading, hook: Int, limit: Int) {
  load = reading.hook(hook)

  <div
    class="gauge when-{foam.name} strain-{load?.strain.name else "unknown"}"
    class.current={foam == studio.foam}
  >
    <span>{foam.name}</span>
    <span class="track">
      <span
        class="fill"
        style.width="{min((load?.grams else 0) * limit_percent / limit, 100)}%"
      ></span>
      <span class="mark" style.left="{limit_percent}%"></span>
    </span>
    <span class="figure">{reading.figure(hook)}</span>
  </div>
}

view Total(label: Str, tenths: Int) {
  <div><dt>{label}</dt><dd>"{tenths_text(tenths)} {studio.units.weight}"</dd></div>
}
