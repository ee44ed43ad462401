// Fields for weights and lengths, in the florist's units. An entry that's turned down goes back to
// what it was, and a toast says why.
import page
import widgets/toasts
import ../rules/field { Field }
import ../rules/geometry { reach }
import ../rules/piece { Grams, max_grams }
import ../rules/rig { max_drop, min_drop }
import ../state/studio
import ../state/typing

pub fn refuse(field: Field, reason: Str) {
  toasts.show(reason, kind: :warning)
  typing.turn_down(field)
}

pub view WeightField(
  field: Field,
  label: Str,
  grams: Int,
  on.enter: Grams,
  hides_label: Bool = false,
) {
  fn enter(amount: F64) {
    units = studio.units
    if amount >= 0.01 and units.to_grams(amount) is some(typed) and Grams.of(typed) is some(valid) {
      return on.enter(valid)
    }

    most = units.from_grams(max_grams).floor()
    refuse(field, "{label} has to be from 0.01 to {most} {units.weight}.")
  }

  <AmountField
    field={field}
    label={label}
    hides_label={hides_label}
    unit={studio.units.weight}
    amount={studio.units.from_grams(grams)}
    on.enter={enter(value)}
  />
}

view AmountField(
  field: Field,
  label: Str,
  unit: Str,
  amount: F64,
  on.enter: F64,
  hides_label: Bool = false,
  is_signed: Bool = false,
) {
  // Text that isn't a number never reaches the input's own handler. Stet marks it as invalid, and
  // drops it when the field is left.
  var is_unreadable = false

  fn leave() {
    if @is_unreadable { typing.turn_down(field) }
    @is_unreadable = false
  }

  <label on.change={@is_unreadable = page.exists("input:invalid")}>
    <span class.sr-only={hides_label}>{label}</span>
    <span class="input">
      // A phone's keypad for decimals may have no minus.
      <input
        inputmode={if is_signed { "text" } else { "decimal" }}
        size="4"
        aria-label={label}
        value={amount}
        on.change={on.enter(value)}
        on.blur={leave()}
      />
      <span class="muted">{unit}</span>
    </span>
  </label>
}

pub view LengthField(field: Field, label: Str, millimeters: Int, on.enter: Int) {
  fn enter(amount: F64) {
    units = studio.units
    if units.to_millimeters(amount) is some(typed) and 0 <= typed <= 2 * reach {
      return on.enter(typed)
    }

    refuse(field, "{label} can't be negative, or over {units.length_text(2 * reach)}.")
  }

  <AmountField
    field={field}
    label={label}
    unit={studio.units.length}
    amount={studio.units.from_millimeters(millimeters)}
    on.enter={enter(value)}
  />
}

// A length from `least` to `most`.
pub view RangeField(
  field: Field,
  label: Str,
  millimeters: Int,
  least: Int,
  most: Int,
  on.enter: Int,
) {
  fn enter(amount: F64) {
    units = studio.units
    if units.to_millimeters(amount) is some(typed) {
      // An end of the range is rounded in the message, and typing that figure isn't a mistake.
      valid = typed.clamp(least, most)
      if units.from_millimeters(valid) == units.from_millimeters(typed) { return on.enter(valid) }
    }

    range = "from {units.from_millimeters(least)} to {units.length_text(most)}"
    refuse(field, "{label} has to be {range}.")
  }

  <AmountField
    field={field}
    label={label}
    is_signed={least < 0}
    unit={studio.units.length}
    amount={studio.units.from_millimeters(millimeters)}
    on.enter={enter(value)}
  />
}

pub view DropField() {
  <RangeField
    field={:drop}
    label="Drop"
    millimeters={studio.plan.rig.drop}
    least={min_drop}
    most={max_drop}
    on.enter={studio.change(it => it.rig.drop = value)}
  />
}
