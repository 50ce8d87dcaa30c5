// Lets the localizer approve a line as it's drafted, or word it herself.
import icons { Icon }
import ../rules/mentions { Scan }
import ../rules/pieces
import ../rules/porting { Approval, Line, Ported }
import ../rules/setup { Id }
import ../rules/tables/line_ends
import ../workspace

pub view OwnWording(line: Line, scan: Scan, ported: Ported, target: Id) {
  var is_editing = false
  live draft = ported.draft.join("")
  live is_drafted = ported.slots.all((_, slot) => slot.wording() is not none)
  live can_approve = ported.final is none and @is_drafted and objection(@draft, line) is none

  fn approve(text: Str) {
    @is_editing = false
    workspace.decide(line, it => it.approvals[target] = Approval(text, scan, ported.slots))
  }

  fn withdraw() {
    workspace.decide(line, it => { _ = it.approvals.swap_remove(target) })
  }

  if @is_editing {
    if not @is_drafted and ported.final is none {
      <small class="warning">"A mention that isn't settled still has its old name below."</small>
    }
    <Editor
      line={line}
      start={ported.final else @draft}
      on.save={approve(value)}
      on.close={@is_editing = false}
    />
  } else {
    <div class="row">
      <button on.click={@is_editing = true}><Icon name={icons.pencil}/>"Reword"</button>
      if @can_approve {
        <button on.click={approve(@draft)}><Icon name={icons.check}/>"Approve as shown"</button>
      }
      if workspace.current.decisions.get(line)?.approvals.has(target) == true {
        <button class="ghost end" on.click={withdraw()}>"Withdraw approval"</button>
      }
    </div>
  }
}

// The field follows `start` until she types, and after that her text is never replaced.
view Editor(line: Line, start: Str, on.save: Text, on.close) {
  var typed: Text? = none
  var typed_over: Text = start
  live text: Text = @typed else start
  live problem = objection(@text, line)

  fn keep(wording: Str) {
    if @typed is none { @typed_over = start }
    @typed = line_ends.restore(wording, @text, @typed_over, _ => false)
  }

  <form on.submit={if @problem is none { on.save(@text) }} on.keydown.escape={on.close()}>
    <label>
      "Your wording"
      <textarea
        lang="pl"
        autofocus
        value={line_ends.as_shown(@text)}
        on.input={keep(value)}
      ></textarea>
    </label>
    if @typed is not none and @typed_over != start {
      <p class="alert warning" role="status">
        "The line has changed since you began to type. Check your wording against it."
      </p>
    }
    if @problem is some(problem) { <p class="danger" role="alert">{problem}</p> }
    <footer>
      <button class="primary" disabled={@problem is not none}>"Use this wording"</button>
      <button type="button" on.click={on.close()}>"Cancel"</button>
    </footer>
  </form>
}

fn objection(text: Str, line: Line) -> Text? {
  signs = workspace.vocabulary.signs
  if text.is_blank() { return "The line can't be empty." }
  if not porting.keeps_placeholders(text, line.text, signs) {
    wanted = pieces.placeholders_in(line.text, signs)
    hint = if signs.pictures.is_empty() { "" } else { "Only listed pictures may come or go. " }
    if wanted.is_empty() {
      return "{hint}The old line has no placeholders, so this one can't have any."
    }

    return "{hint}Keep exactly these placeholders, in this order: {wanted.join(" ")}"
  }

  if workspace.strings?.layout.can_hold(text, line.text) == false {
    return "This table has no quoting, so it can't hold that line break, tab or leading space."
  }

  none
}
