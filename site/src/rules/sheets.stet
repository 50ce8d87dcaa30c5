// Ports a whole string table to a platform.
import ./glossary { Glossary }
import ./lexicon { Lexicon }
import ./mentions { Scan }
import ./pieces { placeholders_in }
import ./placeholders { variables_in }
import ./porting { Decisions, Line, Ported }
import ./promises
import ./setup { Id, Platform, Setup }
import ./tables/string_table { StringTable }

// Fails with an `Unreadable`.
pub fn read_strings(
  text: Str,
  text_column: Size?,
  text_heading: Text?,
  lexicon: Lexicon,
) -> StringTable {
  // No prompt is passed over as a header.
  claim if succeeds and result.header_text() is some(heading) {
    not mentions.scan(heading, lexicon).is_prompt()
  }

  var strings = string_table.read(text, text_column: text_column, text_heading: text_heading)
  if strings.header_text() is some(heading) and mentions.scan(heading, lexicon).is_prompt() {
    strings.port_header()
  }

  strings
}

// Returns a Ported for each line. `scans` has each line's, which all the platforms share.
pub fn port_all(
  lines: [Line],
  scans: [Scan],
  decisions: Map<Line, Decisions>,
  setup: Setup,
  target: Platform,
  lexicon: Lexicon,
) -> List<Ported> {
  require scans.size == lines.size
  claim result.size == lines.size
  claim every at in 0..lines.size {
    if result[at].final is some(text) {
      placeholders_in(text, lexicon.signs) == placeholders_in(lines[at].text, lexicon.signs)
    }
  }

  // A finished line has the old one's variables, whatever she has listed, saved or reworded.
  claim every at, line in lines {
    if result[at].final is some(text) { variables_in(text) == variables_in(line.text) }
  }

  // No line with a doubt is finished, and so exported, unless she has approved or reworded it.
  claim every at in 0..lines.size {
    if result[at].final is not none and not result[at].is_approved {
      result[at].doubts.is_empty() and scans[at].doubts.is_empty()
    }
  }

  // Each line follows its own answers, and its own approval for this platform.
  claim every at, line in lines {
    promises.has_every_reading(
      result[at].slots,
      line.id,
      scans[at],
      decisions.get(line) else Decisions {},
      setup,
      target,
      lexicon,
    )
  }

  claim every at, line in lines {
    promises.heeds_approval(result[at], scans[at], decisions.get(line)?.approvals.get(target.id))
  }

  // A line that's finished without her has no unclear form, no shared button and no doubt of any
  // kind, and is one pass over the old line's pieces.
  claim every at, line in lines {
    if result[at].final is not none and not result[at].is_approved {
      promises.has_only_clear_names(result[at], scans[at])
        and promises.keeps_buttons_apart(result[at].slots, target)
        and promises.doubts_about(result[at], line.id, scans[at], setup, target, lexicon.signs)
          .is_empty()
        and promises.is_one_pass(result[at], scans[at])
    }
  }

  // Nor has it a picture that isn't its action's new one.
  claim every ported in result {
    if ported.final is not none and not ported.is_approved {
      promises.has_right_pictures(ported, target)
    }
  }

  // And no line waits without a reason.
  claim every at, line in lines {
    result[at].final is not none
      or promises.has_reason_to_wait(
        result[at],
        line,
        decisions.get(line)?.approvals.get(target.id),
        target,
        lexicon.signs,
      )
  }

  var sheet = List<Ported>()
  for at, line in lines {
    decided = decisions.get(line) else Decisions {}
    sheet.push(porting.port_line(line, scans[at], decided, setup, target, lexicon))
  }

  sheet
}

// Returns, under each lead-in and phrase, the line of each mention that it applies to.
pub fn uses_of_entries(
  lines: [Line],
  scans: [Scan],
  decisions: Map<Line, Decisions>,
  setup: Setup,
  glossary: Glossary,
) -> Map<Id, List<Int>> {
  require scans.size == lines.size

  var uses = Map<Id, List<Int>>()
  for at, line in lines {
    scan = scans[at]
    for mention in scan.mentions {
      answer = decisions.get(line)?.answers.get(scan.offset_of(mention.at)) else []
      ruling = glossary.ruling(mention, scan, line.id, answer, setup) else continue
      for entry in ruling.entries { uses.get_or_insert(entry, []).push(at) }
    }
  }

  uses
}

pub fn count_waiting(sheet: [Ported]) -> Int { sheet.count(ported => ported.final is none) }

// Returns a platform's finished table. There's none while a line waits, since leaving that line out
// would lose its identifier, and leaving it as it was would name the wrong button.
pub fn finished_table(strings: StringTable, sheet: [Ported]) -> Text? {
  require sheet.size == strings.lines.size
  claim every ported in sheet { ported.final is not none or result is none }
  claim if result is some(written) {
    strings.reads_back(written, sheet.filter_map(ported => ported.final))
  }

  if sheet.any(ported => ported.final is none) { return none }
  strings.with_texts(sheet.filter_map(ported => ported.final))
}

// Returns the first line that waits, looking from `start` and then from the top.
pub fn next_waiting(sheet: [Ported], start: Int) -> Int? {
  for step in 0..sheet.size {
    at = (start + step).floor_mod(sheet.size)
    if sheet[at].final is none { return at }
  }

  none
}
