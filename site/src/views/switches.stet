import icons { Icon }
import ../rules/piece { Foam }
import ../rules/units { Units }
import ../state/studio

pub view FoamSwitch() {
  <div class="segmented" role="group" aria-label="Foam">
    for foam in Foam.all {
      <button aria-pressed={foam == studio.foam} on.click={studio.show_foam(foam)}>
        <Icon name={if foam is :dry { icons.sun } else { icons.droplets }}/>{foam.label}
      </button>
    }
  </div>
}

pub view UnitSwitch() {
  <div class="segmented" role="group" aria-label="Units">
    for units in Units.all {
      <button aria-pressed={units == studio.units} on.click={studio.use_units(units)}>
        {units.weight}
      </button>
    }
  </div>
}
