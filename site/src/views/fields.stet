// Fields for weights and lengths, in the florist's units. An entry that's turned down goes back to
// what it was, and a toast says why.
import page
import widgets/toasts
import ../rules/field { Field }
import ../rules/measure { Measure }
import ../state/hand
import ../state/studio
import ../state/typing

pub fn refuse(field: Field, reason: Str) {
  toasts.show(reason, kind: :warning)
  typing.turn_down(:amount(field))
}

// `on.enter` gets grams or millimeters. A `hidden_label` takes the place of the field's own, for
// screen readers and for the toast.
pub view AmountField(field: Field, on.enter: Int, hidden_label: Text? = none) {
  // Text that isn't a number never reaches the input's own handler. Stet marks it as invalid, and
  // drops it when the field is left.
  var is_unreadable = false

  live description = field.describe(hand.preview.plan)

  fn enter(figure: F64, label: Str, measure: Measure) {
    amount = measure.amount_of(figure, studio.units)
      else return refuse(field, "{label} {measure.requirement(studio.units)}.")

    on.enter(amount)
  }

  fn leave() {
    if @is_unreadable { typing.turn_down(:amount(field)) }
    @is_unreadable = false
  }

  about = @description else return
  label = hidden_label else about.label

  <label on.change={@is_unreadable = page.exists("input:invalid")}>
    <span class.sr-only={hidden_label is not none}>{label}</span>
    <span class="input">
      // A phone's keypad for decimals may have no minus.
      <input
        inputmode={if about.measure.is_signed() { "text" } else { "decimal" }}
        size="4"
        aria-label={label}
        value={about.measure.figure(about.amount, studio.units)}
        on.change={enter(value, label, about.measure)}
        on.blur={leave()}
      />
      <span class="muted">{about.measure.unit(studio.units)}</span>
    </span>
  </label>
}

pub view DropField() {
  <AmountField field={:drop} on.enter={studio.change(it => it.rig.drop = value)}/>
}

// It's for the hook that a cable hangs from.
pub view LimitField(cable: Size, hidden_label: Text? = none) {
  <AmountField
    field={:limit(cable)}
    hidden_label={hidden_label}
    on.enter={studio.change(it => it.set_limit(cable, value))}
  />
}
