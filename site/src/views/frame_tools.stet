// Choosing a frame's shape, size and weight.
import icons { Icon }
import ../rules/field { Field }
import ../rules/frame { Shape, min_span }
import ../rules/rig { Rig }
import ../state/sketch
import ../state/studio
import ./fields { AmountField, DropField, refuse }

pub view ShapeButtons() {
  <div class="shapes">
    <button class="plain" on.click={studio.use_shape(Shape.rectangle(3000, 2000))}>
      <Icon name={icons.rectangle_horizontal}/>"Grid"
    </button>
    <button class="plain" on.click={studio.use_shape(:hoop(2400, 2400))}>
      <Icon name={icons.circle}/>"Hoop"
    </button>
    <button class="plain" on.click={studio.use_shape(:pole(3600))}>
      <Icon name={icons.minus}/>"Pole"
    </button>
    <button class="plain" on.click={sketch.begin()}><Icon name={icons.pen_tool}/>"Draw"</button>
  </div>
}

pub view FrameFields(rig: Rig) {
  fn resize(field: Field, width: Int, depth: Int) {
    shape = rig.shape.resized(width, depth, stays_in_place: rig.has_placed_hook()) else {
      least = studio.units.length_text(min_span)
      return refuse(field, "A frame has to be at least {least} across.")
    }

    studio.change(it => it.stretch_onto(shape))
  }

  bounds = rig.shape.bounds()

  <header>
    <h2>"The frame"</h2>
    if rig.shape is :outline(_) {
      <button class="ghost small" on.click={studio.select(:corner(0))}>
        <Icon name={icons.pentagon}/>"Edit corners"
      </button>
    }
  </header>
  <div class="fields">
    <AmountField field={:width} on.enter={resize(:width, value, bounds.depth)}/>
    if rig.shape is not :pole(_) {
      <AmountField field={:depth} on.enter={resize(:depth, bounds.width, value)}/>
    }
    <AmountField field={:frame_weight} on.enter={studio.change(it => it.rig.frame_grams = value)}/>
    <DropField/>
  </div>
  <p>
    "Weigh the frame with its mesh and cables. The drop is how far it hangs below the hooks. Drag pieces onto it, and select one to see how it pulls on each hook."
  </p>
}
