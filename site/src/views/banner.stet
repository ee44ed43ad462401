import icons { Icon }
import ../rules/verdict { Verdict }

// The children are buttons that act on the verdict.
pub view Banner(verdict: Verdict, children: view()) {
  <div class="banner tone-{verdict.tone.name}">
    <Icon name={if verdict.tone is :success { icons.circle_check } else { icons.triangle_alert }}/>
    <p role="status"><strong>{verdict.headline}</strong><span>{verdict.detail}</span></p>
    children()
  </div>
}
