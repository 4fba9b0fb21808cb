import icons { Icon }
import ../commands { Command }

pub view CommandButton(command: Command, has_words: Bool = false) {
  <button
    class={if has_words { "small" } else { "small icon ghost" }}
    aria-label={command.label}
    data-tip={command.hint}
    disabled={not commands.available.has(command)}
    on.click={commands.run(command)}
  >
    <Icon
      name={match command {
        :turn => icons.rotate_cw
        :mirror => icons.arrow_left_right
        :split_across => icons.rows_2
        :split_lengthwise => icons.columns_2
        :earlier => icons.arrow_up
        :later => icons.arrow_down
        :duplicate => icons.copy_plus
        :separate => icons.ungroup
        :next_copy => icons.step_forward
        :remove => icons.trash
        :undo => icons.undo_2
        :redo => icons.redo_2
      }}
    />
    if has_words { {command.label} }
  </button>
}
