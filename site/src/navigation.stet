// Where the localizer is on the page.
import ./rules/setup { Id }
import ./workspace

pub table Stage | label: Str {
  strings       | "Strings"
  words         | "Words"
  actions       | "Actions"
  review        | "Review"
  export        | "Export"
}

pub var stage = Stage.review
var chosen_target: Id? = none
var chosen_entry: Id? = none

// The lead-in or phrase whose lines she has come to Review to check, unless it has gone.
pub live checked_entry: Id? = if @chosen_entry is some(id) and workspace.setup.has_entry(id) {
  id
} else {
  none
}

// The place of the platform that's being reviewed, which is the first if the chosen one has gone.
pub live target_at =
  workspace.setup.targets.find_where(target => target.id == @chosen_target) else 0

pub fn choose_target(id: Id) { @chosen_target = id }

pub fn go_to(next: Stage) {
  @stage = next
  @chosen_entry = none
}

pub fn check_entry(id: Id) {
  @stage = :review
  @chosen_entry = id
}
