import icons { Icon }
import ../rules/warning { Warning }

pub view CautionList(cautions: [Text]) {
  for caution in cautions {
    <p class="caution"><Icon name={icons.info}/>{caution}</p>
  }
}

// It's a shape drawn in the text's color, so that it shows in black and white.
pub view Mark() {
  <i class="warning-mark" role="img" aria-label="Warning"><Icon name={icons.triangle_alert}/></i>
}

pub view StepLegend(warnings: [List<Warning>]) {
  if warnings.any(it => not it.is_empty()) { " A step that has a warning is marked"<Mark/>"." }
}
