import icons { Icon }
import ../rules/verdict { Verdict }

// The children are buttons that act on the verdict.
pub view Banner(verdict: Verdict, children: view(), keeps_height: Bool = false) {
  <div class="banner tone-{verdict.tone.name}" class.steady={keeps_height}>
    <Icon name={if verdict.tone is :success { icons.circle_check } else { icons.triangle_alert }}/>
    <p role="status"><strong>{verdict.headline}</strong><span>{verdict.detail}</span></p>
    children()
  </div>
}
