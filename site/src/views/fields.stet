// Fields for numbers. One reports a value only once it's complete and within its type's range.
// Anything else gets a notice, and the field goes back to what it had.
import widgets/toasts
import ../rules/lengths { Distance, Length, Metres }

// `range` finishes the notice's sentence, "Enter …". `read` gives none for what's outside it.
pub view NumberField<T: Owned + Copy>(
  label: Str,
  unit: Str = "",
  shown: Str,
  range: Str,
  read: fn(Str) -> T?,
  on.change: T,
) {
  fn take_entry(typed: Str) {
    if read(typed) is some(number) {
      on.change(number)
    } else {
      toasts.show("{label}: enter {range}.", kind: :warning)
    }
  }

  <label class="field">
    <span>{label}</span>
    <span class="input">
      <input
        type="number"
        step="any"
        aria-label={label}
        value={shown}
        on.change={take_entry(value)}
      />
      <span class="unit" aria-hidden="true">{unit}</span>
    </span>
  </label>
}

pub view LengthField(label: Str, length: Length, on.change: Length) {
  <NumberField
    label={label}
    unit="m"
    shown={plain(length)}
    range="a length from 0.01 to 2000 m, to the centimetre"
    read={read_length}
    on.change={on.change(value)}
  />
}

pub view DistanceField(label: Str, distance: Distance, on.change: Distance) {
  <NumberField
    label={label}
    unit="m"
    shown={plain(distance)}
    range="a distance from 0 to 2000 m, to the centimetre"
    read={read_distance}
    on.change={on.change(value)}
  />
}

fn plain(length: Metres) -> Text { "{F64(length.units) / 100.0}" }

fn read_length(text: Str) -> Length? { Length.of(try Metres.read(text)) }

fn read_distance(text: Str) -> Distance? { Distance.of(try Metres.read(text)) }
