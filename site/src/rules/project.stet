// All of the localizer's work, as it's saved.
import json { Json }
import ./porting { Decisions, Line }
import ./sample
import ./setup { Setup }

// Decisions are kept under a line's identifier and text. So they follow it into a newer table, and
// don't apply once its text has changed.
pub data Project {
  strings: Text,
  text_column: Size? = none,
  text_heading: Text? = none,
  setup: Setup,
  decisions: Map<Line, Decisions> = Map(),
}

pub Project is Json

pub const example = Project { strings: sample.strings, setup: sample.game }
