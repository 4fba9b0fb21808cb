// Opening an example, a file or a trial. The work that it replaces is first kept as a trial, and if
// that can't be done, the planner is asked.
import widgets/toasts
import ./rules/layout { Layout }
import ./saved_layout
import ./session
import ./trials

// Whether to give up `unkept` and open `next`. `more_work` is also at stake, and hasn't been tried.
pub data Question { unkept: Layout, more_work: List<Layout>, next: Layout }

pub var question: Question? = none

pub fn open(next: Layout) {
  if @question is none { keep_then_open(saved_layout.at_stake(), next) }
}

pub fn open_anyway() {
  if @question.take() is some(asked) { keep_then_open(asked.more_work, asked.next) }
}

pub fn cancel() { @question = none }

fn keep_then_open(work: [Layout], next: Layout) {
  for at, layout in work {
    if trials.keep_if_lost(layout, next) { continue }
    @question = Question { unkept: layout, more_work: work[at + 1..], next }
    return
  }

  if next.requirements != saved_layout.value.requirements {
    toasts.show("It has its own requirements, which replace those that you had.", kind: :warning)
  }

  session.replace_layout(next)
}
