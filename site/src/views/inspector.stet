// One line as the player would see it, with all that the localizer has to decide about it.
import icons { Icon }
import ../navigation
import ../rules/pieces { Piece }
import ../rules/porting { Ported }
import ../rules/proposals { propose }
import ../rules/sheets
import ../workspace
import ./line_text { NewText, OldText, StatusBadge }
import ./mention_card { MentionCard }
import ./offer { Offer }
import ./own_wording { OwnWording }
import ./problems { Problems }

pub view Inspector(sheet: [Ported], at: Int, on.open: Int) {
  ported = sheet.get(at) else return
  line = workspace.lines.get(at) else return
  scan = workspace.scans.get(at) else return
  target = workspace.setup.targets.get(navigation.target_at) else return

  <aside id="inspector" class="stack" tabindex="-1" aria-label="Open line">
    <header class="row">
      <h2 class="line-id">{line.id}</h2>
      <StatusBadge status={ported.status(line)}/>
      if sheets.next_waiting(sheet, at + 1) is some(next) {
        <button
          class="end"
          class.primary={ported.final is not none}
          disabled={next == at}
          on.click={on.open(next)}
        >
          "Next waiting" <Icon name={icons.arrow_right}/>
        </button>
      } else {
        <button class="end primary" on.click={navigation.go_to(:export)}>
          "Ready to export" <Icon name={icons.arrow_right}/>
        </button>
      }
    </header>
    <Preview pieces={scan.pieces} ported={ported} platform={target.name}/>
    if not ported.is_approved or ported.final is none {
      <Problems line={line} ported={ported} target={target}/>
    }
    for place, slot in ported.slots key place {
      if ported.is_approved { continue }
      found = scan.pieces.get(place) else continue
      <MentionCard line={line} offset={scan.offset_of(place)} found={found.text} slot={slot}/>
      if propose(slot, place, scan, line.id, workspace.setup, workspace.vocabulary)
          is some(proposal) {
        <Offer key={(line, proposal)} proposed={proposal}/>
      }
    }
    <OwnWording key={(line, target.id)} line={line} scan={scan} ported={ported} target={target.id}/>
  </aside>
}

view Preview(pieces: [Piece], ported: Ported, platform: Str) {
  <figure class="dark">
    <div class="scene">
      <span class="platform">{platform}</span>
      <div class="prompt"><NewText pieces={pieces} ported={ported}/></div>
    </div>
    <figcaption>
      <span class="platform">{workspace.setup.source.name}</span>
      <OldText pieces={pieces} ported={ported}/>
    </figcaption>
  </figure>
}
