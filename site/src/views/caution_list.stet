import icons { Icon }
import ../rules/cautions { cautions_for }
import ../state/studio

// These take many trials to work out, so they follow the plan and not a drag's preview of it.
pub view CautionList() {
  live cautions = cautions_for(studio.plan.rig, studio.plan.pieces, studio.units)

  for caution in @cautions {
    <p class="caution"><Icon name={icons.info}/>{caution}</p>
  }
}

// It's a shape drawn in the text's color, so that it shows in black and white.
pub view Mark() {
  <span class="warning-mark" role="img" aria-label="Warning">
    <Icon name={icons.triangle_alert}/>
  </span>
}
