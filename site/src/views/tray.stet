// The things that can be dragged onto the frame, or added with a click.
import icons { Icon }
import ../pictures/flowers { Thumbnail }
import ../rules/piece { Kind, Layer }
import ../rules/plan { Item }
import ../rules/units { tenths_text }
import ../state/hand
import ../state/studio
import ./frame_tools { ShapeButtons }

pub view Tray() {
  <section>
    <h2>"Frame"</h2>
    <ShapeButtons/>
    <Tile item={:new_cable} name="Cable" detail="to a ceiling hook"/>
  </section>
  for layer in [Layer.flowers, Layer.greenery, Layer.lights] {
    <section>
      <h2>{layer.label}</h2>
      <div class="tiles">
        for kind in Kind.all {
          if kind.layer != layer { continue }
          <Tile item={:new_piece(kind)} name={kind.label} detail={weights_of(kind)}/>
        }
      </div>
    </section>
  }
  if hand.held is some(item) and hand.target is none {
    <div class="carried" style.left="{hand.drag.pointer.x}px" style.top="{hand.drag.pointer.y}px">
      <Picture item={item}/>
    </div>
  }
}

fn weights_of(kind: Kind) -> Text {
  soaked = studio.units.weight_text(kind.soaked)
  if kind.dry == kind.soaked { return soaked }
  "{tenths_text(studio.units.tenths(kind.dry))} → {soaked}"
}

view Tile(item: Item, name: Str, detail: Str) {
  <button
    class="plain tile"
    class.across={item is :new_cable}
    aria-label="Add {name}"
    on.pointerdown={hand.press(item, event)}
    on.touchmove={if hand.drag.is_lifted { event.prevent_default() }}
    on.click={if not hand.ends_drag(event) { studio.add(item) }}
  >
    <Picture item={item}/><span>{name}</span><small>{detail}</small>
  </button>
}

view Picture(item: Item) {
  match item {
    :new_piece(kind) => <Thumbnail kind={kind}/>
    :new_cable => <span class="cable"><Icon name={icons.plus}/></span>
    :existing(_) | :new_corner(_) => {}
  }
}
