// A line's text, with its buttons, verbs and placeholders marked.
import ../rules/pieces { Piece }
import ../rules/porting { Ported, Status }

pub view OldText(pieces: [Piece], ported: Ported) {
  <span class="line-text old-text" lang="pl">
    for at, piece in pieces key at {
      match piece.kind {
        :placeholder | :picture => <code>{piece.text}</code>
        :name => <mark>{piece.text}</mark>
        :word if ported.draft.get(at) != piece.text => <mark>{piece.text}</mark>
        else => "{piece.text}"
      }
    }
  </span>
}

pub view NewText(pieces: [Piece], ported: Ported) {
  <span class="line-text new-text" lang="pl">
    if ported.final is some(text) and text != ported.draft.join("") {
      {text}
    } else {
      for at, piece in pieces key at {
        drafted = ported.draft.get(at) else continue
        match piece.kind {
          :placeholder | :picture => <code>{drafted}</code>
          :name if ported.slots.get(at)?.wording() is none => <mark class="open">
            {open_options(ported, at)}
          </mark>
          :name if ported.slots.get(at)?.roles().is_empty() == false => <mark>{drafted}</mark>
          :word if drafted != piece.text => <mark class="verb">{drafted}</mark>
          else => "{drafted}"
        }
      }
    }
  </span>
}

fn open_options(ported: Ported, at: Int) -> Text {
  choices = ported.slots.get(at)?.choices() else []
  if choices.size < 2 { "???" } else { choices.map(choice => choice.wording.name).join(" / ") }
}

table tone(status: Status) -> Literal {
  :clash                      => "danger"
  :question or :gap or :doubt => "warning"
  :approved or :rewritten     => "success"
  :unchanged                  => "muted"
}

pub view StatusBadge(status: Status) {
  <span class="badge {tone(status)}">{status.label}</span>
}
