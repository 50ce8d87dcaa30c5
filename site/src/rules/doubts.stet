// The reasons why a line needs a look, and the order in which they're shown. The checks that find
// them are in checks/.
import ./checks/listed_pictures
import ./checks/loose_verbs
import ./checks/near_misses
import ./checks/neighbors
import ./checks/sticks
import ./lexicon { Lexicon }
import ./mentions { FoundVerb, Scan }
import ./pieces { Piece, Signs }
import ./rewriting { Slot }
import ./setup { Platform, Setup }

pub type Doubt =
  // As in "przycisk L3", if that isn't one of the old controls.
  | unknown_button(label: Text)
  // As in "gałka", which doesn't say which stick.
  | partial_name(word: Text)
  // As in "lewy + prawy spust", where "lewy" may be a second control with the same noun.
  | other_side(word: Text)
  // As in "krzyżak", if no old control is called that.
  | unlisted_control(word: Text)
  // A placeholder has a name inside it, or is an unlisted picture, and can't be changed.
  | hidden_name(placeholder: Text)
  // A listed picture is a new control's and no old one's, so it stands for no known action.
  | new_picture(picture: Text)
  // A listed picture is inside a placeholder, or runs into one, and can't be changed.
  | buried_picture(picture: Text)
  // A new name or symbol reads as a picture, or a new picture runs into the text beside it.
  | misread_picture
  // A name has a line break between its words.
  | broken_name(name: Text)
  // As in "wciśnij lewą gałkę", which is another button than tilting it.
  | pressed_stick(verb: Text, name: Text)
  // A verb stands apart from a name that needs a different verb now.
  | loose_verb(verb: Text, name: Text)
  // An adjective has the old name's gender.
  | stale_adjective(word: Text)
  // So has a pronoun.
  | stale_pronoun(word: Text)
  // As in "z spacji", which has to be "ze spacji".
  | stale_preposition(word: Text)
  // A word may be the verb of a name that's plural on just one of the two platforms.
  | stale_number(word: Text)
  // A word may be the object of a verb that now takes the name as its object.
  | second_object(word: Text)
  // As in "[B][A][/B]", where a new "[B]" would take the bold text's closing tag.
  | new_tag(symbol: Text)

// These hold on every platform.
pub fn in_old_line(parts: [Piece], verbs: [FoundVerb], lexicon: Lexicon) -> List<Doubt> {
  listed_pictures.buried(parts, lexicon.signs)
    + near_misses.find(parts, lexicon)
    + sticks.find_pressed(parts, verbs, lexicon)
}

// Returns the old line's doubts, and then those about this platform's draft.
pub fn on_platform(
  scan: Scan,
  slots: Map<Int, Slot>,
  draft: [Text],
  line_id: Str,
  setup: Setup,
  target: Platform,
  signs: Signs,
) -> List<Doubt> {
  scan.doubts
    + loose_verbs.find(scan, slots, draft, line_id, setup, target)
    + neighbors.stale_adjectives(scan, slots, setup, target)
    + neighbors.stale_pronouns(scan, slots, setup, target)
    + neighbors.other_misfits(scan, slots, setup, target)
    + listed_pictures.misread(scan.pieces, draft, signs)
}
