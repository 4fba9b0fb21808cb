// Fields for numbers. One reports a value only once it's complete and within its type's range.
// Anything else gets a notice, and the field goes back to what it had.
import widgets/toasts
import ../entries { EntryField }
import ../rules/areas { SquareMetres }
import ../rules/lengths { Distance, Length, Metres }
import ../rules/percents { Percent, Tenths }

// `range` finishes the notice's sentence, "Enter …". `read` gives none for what's outside it.
// `of` names what the field belongs to, where several have the same label.
pub view NumberField<T: Owned + Copy>(
  of: Str = "",
  label: Str,
  unit: Str = "",
  shown: Str,
  range: Str,
  is_optional: Bool = false,
  read: fn(Str) -> T?,
  on.change: T,
) {
  live name = if of.is_empty() { label } else { "{of} {label.lower_ascii()}" }

  fn take_entry(typed: Str) {
    if read(typed) is some(number) {
      on.change(number)
    } else {
      toasts.show("{@name}: enter {range}.", kind: :warning)
    }
  }

  <label class="field">
    <span>{label}</span>
    <span class="input">
      // A browser reports a malformed number as a blank, which would clear an optional one.
      <EntryField
        type={if is_optional { "text" } else { "number" }}
        inputmode={if is_optional { "numeric" } else { none }}
        placeholder={if is_optional { "None" } else { none }}
        step="any"
        aria-label={@name}
        entered={shown}
        on.enter={take_entry(value)}
      />
      <span class="unit" aria-hidden="true">{unit}</span>
    </span>
  </label>
}

pub view LengthField(of: Str = "", label: Str, length: Length, on.change: Length) {
  <NumberField
    of={of}
    label={label}
    unit="m"
    shown={plain(length)}
    range="a length from 0.01 to 2000 m, to the centimetre"
    read={read_length}
    on.change={on.change(value)}
  />
}

pub view DistanceField(of: Str = "", label: Str, distance: Distance, on.change: Distance) {
  <NumberField
    of={of}
    label={label}
    unit="m"
    shown={plain(distance)}
    range="a distance from 0 to 2000 m, to the centimetre"
    read={read_distance}
    on.change={on.change(value)}
  />
}

pub view AreaField(of: Str = "", label: Str, area: SquareMetres, on.change: SquareMetres) {
  <NumberField
    of={of}
    label={label}
    unit="m²"
    shown="{area}"
    range="a whole number from 0 to 100,000"
    read={read_area}
    on.change={on.change(value)}
  />
}

pub view PercentField(of: Str = "", label: Str, unit: Str, percent: Percent, on.change: Percent) {
  <NumberField
    of={of}
    label={label}
    unit={unit}
    shown="{F64(percent.units) / 10.0}"
    range="a percentage from 0 to 100, to one decimal place"
    read={read_percent}
    on.change={on.change(value)}
  />
}

fn plain(length: Metres) -> Text { "{F64(length.units) / 100.0}" }

fn read_length(text: Str) -> Length? { Length.of(try Metres.read(text)) }

fn read_distance(text: Str) -> Distance? { Distance.of(try Metres.read(text)) }

pub fn read_area(text: Str) -> SquareMetres? { SquareMetres.of(try text.to_int()) }

fn read_percent(text: Str) -> Percent? { Percent.of(try Tenths.read(text)) }
