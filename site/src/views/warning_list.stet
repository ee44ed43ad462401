import icons { Icon }
import ../rules/warning { Warning }

pub view WarningList(notes: [Text]) {
  for note in notes {
    <p class="warning-note"><Icon name={icons.info}/>{note}</p>
  }
}

// It's a shape drawn in the text's color, so that it shows in black and white.
pub view Mark() {
  <i class="warning-mark" role="img" aria-label="Warning"><Icon name={icons.triangle_alert}/></i>
}

pub view StepLegend(warnings: [List<Warning>]) {
  if warnings.any(it => not it.is_empty()) { " A step that has a warning is marked"<Mark/>"." }
}
