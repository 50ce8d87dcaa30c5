// Offers to remember an answer, as a lead-in or an ordinary phrase.
import unicode
import widgets/toasts
import ../rules/proposals { Proposal }
import ../workspace
import ./entries { CaseSelect }

pub view Offer(proposed: Proposal) {
  var draft = proposed
  live is_listed = @draft.is_listed(workspace.setup)
  live count = @draft.count_uses(
    workspace.lines, workspace.scans, workspace.current.decisions, workspace.setup,
    workspace.vocabulary.signs,
  )

  fn remember() {
    agreed = copy @draft
    workspace.change(it => agreed.add_to(edit it.setup))
    toasts.show("Remembered under Words.")
  }

  <form class="offer" on.submit={remember()}>
    <strong>"Remember this for other lines?"</strong>
    <div class="fields">
      <label>
        if @draft.verdict is :ordinary { "Ordinary phrase" } else { "Lead-in" }
        <input lang="pl" spellcheck="false" value={edit @draft.words}/>
      </label>
      match @draft.verdict {
        :in_case(form) => <label>
          "Case"
          <CaseSelect aria-label="Case" chosen={form} on.choose={@draft.verdict = :in_case(value)}/>
        </label>
        :ordinary => <label>
          "ID starts with" <input spellcheck="false" placeholder="any" value={edit @draft.scope}/>
        </label>
      }
    </div>
    if @draft.is_contradicted(workspace.setup) {
      <p class="warning">"These words are listed with another case, so neither would apply."</p>
    }
    <div class="row">
      <p role="status">
        "It would apply to {@count.with_noun("other mention", "other mentions")}."
      </p>
      <button class="end" disabled={unicode.trim(@draft.words).is_empty() or @is_listed}>
        if @is_listed { "Already listed" } else { "Remember" }
      </button>
    </div>
  </form>
}
