// The picture of each kind of piece. Each is about 100 units across, and centered on the origin.
import ../rules/piece { Kind }

// Turning by this many degrees from one bloom to the next packs them as a sunflower's seeds are.
const golden_angle = 137.5

// Draw this once. Every `Flower` refers to it, so that moving one doesn't move hundreds of petals.
pub view FlowerLibrary() {
  <svg class="library" aria-hidden="true">
    <defs>
      <radialGradient id="glow">
        <stop offset="0" stop-color="#ffd98a" stop-opacity="0.85"/>
        <stop offset="1" stop-color="#ffd98a" stop-opacity="0"/>
      </radialGradient>
      for kind in Kind.all {
        <g id="flower-{kind.name}" class="kind-{kind.name}">
          match kind {
            :roses => <Posy count={19} radius={44.0} bloom_scale={0.95}/>
            :peonies => <Posy count={7} radius={25.0} bloom_scale={1.05}/>
            :hydrangea => <Hydrangea/>
            :wisteria => <Wisteria/>
            :eucalyptus => <Eucalyptus/>
            :fern => <Fern/>
            :lantern => <Lantern/>
            :globe => <Globe/>
          }
        </g>
      }
    </defs>
  </svg>
}

pub view Flower(kind: Kind, x: F64 = 0.0, y: F64 = 0.0, scale: F64 = 1.0) {
  <use href="#flower-{kind.name}" transform="translate({x} {y}) scale({scale})"/>
}

pub view Thumbnail(kind: Kind) {
  <svg class="thumbnail" viewBox="-62 -62 124 124" aria-hidden="true">
    <Flower kind={kind} scale={if kind.layer is :lights { 1.4 } else { 0.9 }}/>
  </svg>
}

// Repeats its children in a disc, from the outside in, in three tints.
view Packed(count: Int, radius: F64, children: view()) {
  for i in 0..count {
    distance = radius * (F64(count - 1 - i) / F64(count - 1)).sqrt()
    <g class="tint-{i % 3}" transform="rotate({F64(i) * golden_angle}) translate({distance} 0)">
      children()
    </g>
  }
}

// Repeats its children around the origin, with every other one at `alternate_scale`.
view Around(count: Int, alternate_scale: F64 = 1.0, children: view()) {
  for i in 0..count {
    scale = if i % 2 == 0 { 1.0 } else { alternate_scale }
    <g transform="rotate({F64(i) * 360.0 / F64(count) + 12.0}) scale({scale})">children()</g>
  }
}

view Leaves(radius: F64) {
  <Around count={10} alternate_scale={0.9}>
    <path class="leaf" transform="translate({radius} 0)" d="M-6 0Q10-15 28 0Q10 15-6 0H24"/>
  </Around>
}

view Posy(count: Int, radius: F64, bloom_scale: F64) {
  <Leaves radius={radius - 4.0}/>
  <Packed count={count} radius={radius}>
    <g transform="scale({bloom_scale})">
      <Around count={5}><circle cx="7" r="7.5"/></Around>
      <circle r="8.5"/>
      <path class="swirl" d="M0 0a1.6 1.6 0 0 1 3 .6a3.4 3.4 0 0 1-6.6 0a5 5 0 0 1 9-3.4"/>
    </g>
  </Packed>
}

view Hydrangea() {
  <Leaves radius={30.0}/>
  <circle r="36" fill="#7d8fcb"/>
  <Packed count={44} radius={36.0}>
    <path d="M0 0C-8-11 8-11 0 0C11-8 11 8 0 0C8 11-8 11 0 0C-11 8-11-8 0 0"/>
    <circle r="1.2" fill="#fffbe8" stroke="none"/>
  </Packed>
}

view Wisteria() {
  for strand, length in [7, 10, 12, 9, 6] key strand {
    for i in 0..length {
      x = F64(strand * 15 - 30) + (F64(i % 2) - 0.5) * F64(length - i) * 0.7
      radius = 2.5 + 6.0 * F64(length - i) / F64(length)
      <circle class="tint-{(i + strand) % 3}" cx={x} cy={i * 7 - 24} r={radius}/>
    }
  }
  <g transform="translate(0 -30) scale(1.2 0.5)"><Leaves radius={9.0}/></g>
}

view Eucalyptus() {
  <Around count={10} alternate_scale={0.72}>
    <path class="stem" d="M0 0Q30 0 64 12"/>
    for i in 1..=7 {
      y = F64(i * i) * 0.24 + (if i % 2 == 0 { 5.0 } else { -5.0 })
      <circle class="tint-{i % 3}" cx={i * 9} cy={y} r={8.0 - F64(i) * 0.55}/>
    }
  </Around>
}

view Fern() {
  <Around count={10} alternate_scale={0.75}>
    <path class="stem" d="M0 0H58"/>
    for i in 0..8 {
      <path
        class="tint-{i % 3}"
        transform="translate({14 + i * 6} 0) scale({1.0 - F64(i) * 0.1})"
        d="M0 0Q-2-8 6-13Q8-5 0 0Q8 5 6 13Q-2 8 0 0"
      />
    }
  </Around>
  <Packed count={12} radius={10.0}><circle r="4.5"/></Packed>
}

view Lantern() {
  <circle r="44" fill="url(#glow)"/>
  <path class="glass" d="M-14-14H14L16 24H-16ZM-7-14L-8 24M7-14L8 24"/>
  <path class="brass" d="M-17-13L-6-26H6L17-13ZM-19 23H19V28H-19Z"/>
  <circle class="ring" cy="-31" r="5"/>
  <Candle/>
}

view Globe() {
  <circle r="34" fill="url(#glow)"/>
  <circle class="glass" r="17"/>
  <circle class="ring" cy="-21" r="3.5"/>
  <g transform="translate(0 -2) scale(0.7)"><Candle/></g>
}

view Candle() {
  <rect x="-4.5" y="8" width="9" height="15" rx="1.5" fill="#fffdf6"/>
  <path d="M0-7Q7 4 0 7Q-7 4 0-7" fill="#f59a23"/>
}
