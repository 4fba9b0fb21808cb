// The controls for the selected part of the outline.
import ../entries { EntryField }
import ../figures
import ../rules/classes { ClassId, general }
import ../rules/outline { Copies, Direction, Part, Use }
import ../rules/stretching { width_to_fix }
import ../rules/widths { Shares }
import ../session { edit_part }
import ../words
import ./command_button { CommandButton }
import ./fields { LengthField, NumberField }

pub view Inspector(part: Part) {
  <section class="inspector" aria-label="Selected part">
    <div class="inspector-title">
      <EntryField
        aria-label="Name"
        maxlength="40"
        placeholder={words.label_in(Part { ..part, name: "" }, session.layout.outline)}
        entered={part.name}
        on.enter={edit_part(part.id, :rename(value.trim()))}
      />
      <span class="muted size">{size_text()}</span>
      <CommandButton command={:next_copy}/>
    </div>
    match part.content {
      :land(use) => <UseChoice part={part} current={use}/>
      :cut(cut) => <DirectionChoice part={part} current={cut.direction}/>
    }
    <ClassChoice part={part}/>
    if part.id != session.layout.outline.id { <WidthFields part={part}/> }
    <div class="tools">
      if part.content is :cut(_) {
        <CommandButton command={:turn} has_words/>
        <CommandButton command={:mirror} has_words/>
      } else {
        <CommandButton command={:split_across} has_words/>
        <CommandButton command={:split_lengthwise} has_words/>
      }
    </div>
  </section>
}

fn size_text() -> Text {
  rect = session.focused_rect else return "No room"
  "{figures.dimensions(rect)} m"
}

view UseChoice(part: Part, current: Use) {
  <div class="segmented" role="group" aria-label="Use">
    for use in Use.all {
      <button aria-pressed={use == current} on.click={edit_part(part.id, :use_as(use))}>
        <span class="swatch {use.name}"></span>
        {use.label}
      </button>
    }
  </div>
}

view DirectionChoice(part: Part, current: Direction) {
  <div class="segmented" role="group" aria-label="Direction of the cut">
    for direction in Direction.all {
      <button aria-pressed={direction == current} on.click={edit_part(part.id, :direct(direction))}>
        {words.cut_label(direction)}
      </button>
    }
  </div>
}

// General's value is 0, which is no class's id.
view ClassChoice(part: Part) {
  (all, current) = (session.layout.requirements.classes, part.plot_classes())

  if all.is_empty() or current.is_empty() { return }

  <label class="field class-choice">
    if part.content is :cut(_) { "Class of its plots" } else { "Class" }
    <select
      value={if current is [class] { "{class else 0}" } else { "mixed" }}
      on.change={if value.to_int() is some(id) { edit_part(part.id, :classify(ClassId.of(id))) }}
    >
      if current.size > 1 { <option value="mixed" disabled>"Mixed"</option> }
      <option value="0">{general}</option>
      for class in all { <option value="{class.id}">{class.name}</option> }
    </select>
  </label>
}

view WidthFields(part: Part) {
  fn fix_width() {
    if part.width is :fixed(_) { return }
    edit_part(part.id, :resize(:fixed(width_to_fix(session.layout, part.id))))
  }

  fn share_width() {
    if part.width is :fixed(_) { edit_part(part.id, :resize(:shares(1))) }
  }

  <div class="segmented" role="group" aria-label="Kind of width">
    <button aria-pressed={part.width is :fixed(_)} on.click={fix_width()}>"Fixed width"</button>
    <button aria-pressed={part.width is :shares(_)} on.click={share_width()}>
      "Share of the rest"
    </button>
  </div>
  <div class="fields">
    match part.width {
      :fixed(length) => {
        <LengthField
          label="Width"
          length={length}
          on.change={edit_part(part.id, :resize(:fixed(value)))}
        />
      }
      :shares(count) => <NumberField
        label="Shares"
        shown="{count}"
        range="a whole number from 1 to 99"
        read={read_shares}
        on.change={edit_part(part.id, :resize(:shares(value)))}
      />
    }
    <NumberField
      label="Copies"
      shown="{part.copies}"
      range="a whole number from 1 to 200"
      read={read_copies}
      on.change={edit_part(part.id, :repeat(value))}
    />
  </div>
}

fn read_shares(text: Str) -> Shares? { Shares.of(try text.to_int()) }

fn read_copies(text: Str) -> Copies? { Copies.of(try text.to_int()) }
