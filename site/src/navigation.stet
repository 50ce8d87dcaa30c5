// Where the localizer is on the page.
import ./rules/setup { Id }
import ./workspace

pub table Stage | label: Str {
  strings       | "Strings"
  words         | "Words"
  actions       | "Actions"
  review        | "Review"
  export        | "Export"
}

pub var stage = Stage.review
var chosen_target: Id? = none

// The place of the platform that's being reviewed, which is the first if the chosen one has gone.
pub live target_at =
  workspace.setup.targets.find_where(target => target.id == @chosen_target) else 0

pub fn choose_target(id: Id) { @chosen_target = id }

pub fn go_to(next: Stage) { @stage = next }
