// The controls for the selected part of the outline.
import ../session
import ./command_button { CommandButton }

pub view Inspector() {
  part = session.selected

  <section class="inspector" aria-label="Selected part">
    <div class="tools">
      if part.content is :cut(_) {
        <CommandButton command={:turn} has_words/>
        <CommandButton command={:mirror} has_words/>
      } else {
        <CommandButton command={:split_across} has_words/>
        <CommandButton command={:split_lengthwise} has_words/>
      }
    </div>
  </section>
}

pub view ArrangeTools() {
  <div class="tools">
    <CommandButton command={:earlier}/>
    <CommandButton command={:later}/>
    <CommandButton command={:duplicate}/>
    <CommandButton command={:separate}/>
    <CommandButton command={:remove}/>
  </div>
}
