// Works out how each name sits in its sentence: which verb comes before it, and whether that's
// negated.
import ./capitals
import ./checks/unlisted_pictures { is_unlisted_picture }
import ./doubts { Doubt }
import ./lexicon { Lexicon, Sense, VerbSense }
import ./pieces { Piece, Signs }
import ./promises
import ./sentences {
  ends_clause_for_negation, ends_sentence, is_filler, is_sentence_start, is_space_or_tag,
}
import ./setup { Id }

// `negations` has both answers when it isn't clear whether an earlier "nie" reaches the verb.
pub data FoundVerb { at: Int, sentence: Int, senses: List<VerbSense>, negations: List<Bool> }

// `at` is the name's place among the line's pieces, and `sentence` counts the sentences that have
// ended before it. A verb has both too.
pub data Mention {
  at: Int,
  sentence: Int,
  senses: List<Sense>,
  verb: FoundVerb?,
  starts_sentence: Bool,
  may_be_ordinary: Bool,
}

pub fn Mention.is_listed_picture(self) -> Bool { @senses.any(sense => sense.form == :picture) }

// A line as it was read, which is the same for every new platform.
pub type Scan {
  pub readonly pieces: List<Piece>,
  pub readonly mentions: List<Mention>,
  pub readonly verbs: List<FoundVerb>,
  pub readonly doubts: List<Doubt>,
}
  // Each name has exactly one mention, and nothing else has any.
  claim every at, piece in @pieces {
    if piece.kind == :name {
      any mention in @mentions { mention.at == at }
    }
  }
  claim every mention in @mentions { @pieces.get(mention.at)?.kind == :name }
  claim every later in 0..@mentions.size {
    every earlier in 0..later { @mentions[earlier].at < @mentions[later].at }
  }
  // The verbs are in order too, so one can be found by halving.
  claim every later in 0..@verbs.size {
    every earlier in 0..later { @verbs[earlier].at < @verbs[later].at }
  }

pub fn scan(line: Str, lexicon: Lexicon) -> Scan {
  claim pieces.joined(result.pieces) == line.bytes
  claim lexicon.has_found_all(result.pieces)
  claim result.pieces.filter(piece => piece.kind == :placeholder)
    == pieces.split(line, lexicon.signs).filter(piece => piece.kind == :placeholder)

  // A mention has every sense that its name has.
  claim every mention in result.mentions {
    mention.senses == lexicon.senses(result.pieces[mention.at].text)
  }

  // No doubt about the old line is left out.
  claim result.doubts == promises.old_line_doubts(result.pieces, result.verbs, lexicon)

  // So a line with an unlisted picture has a doubt, and that holds it back.
  claim every at in 0..result.pieces.size {
    if is_unlisted_picture(result.pieces, at, lexicon) { not result.doubts.is_empty() }
  }

  // So has a line with a listed picture that hasn't become a mention.
  claim every piece in result.pieces {
    if piece.kind == :picture { not result.doubts.is_empty() }
  }

  // So has a line that would lose a line break with one of its names.
  claim every piece in result.pieces {
    if piece.kind == :name and piece.text.has('\n') { not result.doubts.is_empty() }
  }

  parts = lexicon.join_names(pieces.split(line, lexicon.signs))
  var mentions = List<Mention>(), verbs = List<FoundVerb>(), sentence = 0
  for at, piece in parts {
    invariant every mention in mentions { mention.at < at }
    invariant every verb in verbs { verb.at < at }

    if piece.kind == :name {
      mentions.push(read_mention(parts, at, sentence, verbs, lexicon))
    }

    senses = lexicon.verb_senses(piece)
    if not senses.is_empty() {
      verbs.push(FoundVerb {
        at,
        sentence,
        senses,
        negations: negations_after(parts[..at], senses),
      })
    }

    if ends_sentence(parts, at) { sentence += 1 }
  }

  doubtful = doubts.in_old_line(parts, verbs, lexicon)
  Scan { pieces: parts, mentions, verbs, doubts: doubtful }
}

fn read_mention(
  parts: [Piece],
  at: Int,
  sentence: Int,
  earlier_verbs: [FoundVerb],
  lexicon: Lexicon,
) -> Mention {
  var verb: FoundVerb? = none
  if earlier_verbs.last() is some(last) and parts[last.at + 1..at].all(piece => is_filler(piece)) {
    verb = last
  }

  senses = lexicon.senses(parts[at].text)
  may_be_ordinary = could_be_ordinary(parts, at, senses, verb is not none, lexicon.signs)
  starts_sentence = is_sentence_start(parts[..at])
  Mention { at, sentence, senses, verb, starts_sentence, may_be_ordinary }
}

fn could_be_ordinary(
  parts: [Piece],
  at: Int,
  senses: [Sense],
  has_verb: Bool,
  signs: Signs,
) -> Bool {
  text = parts[at].text
  is_bracketed = is_among_bracketed_names(parts, at)
  if text.size == 1 and not is_bracketed and reads_as_a_word(parts, at, signs) { return true }

  // If she typed "Start", then "START" may be just a word, and "[START]" may be a variable.
  if senses.any(sense => sense.form == :symbol and sense.spelling != text) {
    return is_bracketed or not has_verb
  }

  // A lone letter is as likely to be the one in "plan B" or "A teraz", unless something marks it
  // out.
  text.size == 1 and not has_verb and not is_bracketed
}

// Not even a verb marks out the letter in "naciśnij 2 X przycisk B" or "NACIŚNIJ I PRZYTRZYMAJ".
fn reads_as_a_word(parts: [Piece], at: Int, signs: Signs) -> Bool {
  match parts[at].plain() {
    "x" => {
      before = parts[..at].last_where(piece => not is_space_or_tag(piece)) else return false
      before.text.bytes.all(byte => byte.is_digit())
    }
    "i" | "o" | "u" | "w" | "z" => {
      after = parts[at + 1..].first_where(piece => not is_space_or_tag(piece)) else return false

      // That may be a name, whose first word is the one that counts.
      first = pieces.split(after.text, signs)[0]
      first.kind == :word and capitals.is_all_upper(first.text)
    }
    else => false
  }
}

// As in "[A]" and "[A + B]", but not in "[A niech to!]".
fn is_among_bracketed_names(parts: [Piece], at: Int) -> Bool {
  parts[..at].last_where(ends_list_of_names)?.text == "["
    and parts[at..].first_where(ends_list_of_names)?.text == "]"
}

fn ends_list_of_names(piece: Piece) -> Bool {
  piece.kind is not :name | :space and piece.text is not "+" | "/"
}

fn negations_after(before: [Piece], senses: [VerbSense]) -> List<Bool> {
  clause = words_since(before, ends_clause_for_negation)
  if clause.last() == "nie" { return [true] }

  // Only an infinitive can be negated from past a comma, as in "nie wolno, pamiętaj, naciskać".
  is_infinitive = senses.any(sense => sense.form is :infinitive | :ongoing_infinitive)
  in_reach = if is_infinitive { words_since(before, ends_sentence) } else { clause }
  if in_reach.has("nie") { [false, true] } else { [false] }
}

// Returns the words that follow the last break.
fn words_since(before: [Piece], is_break: fn([Piece], Int) -> Bool) -> List<Text> {
  start = sentences.start_of(before, before.size, is_break)
  before[start..].filter(piece => piece.kind == :word).map(piece => piece.plain())
}

// Returns the offset in the line at which a piece starts.
pub fn Scan.offset_of(self, at: Int) -> Int {
  claim result == pieces.joined(@pieces[..at]).size

  @pieces[..at].sum(piece => piece.text.size)
}

// `at` is the place of a name among the pieces.
pub fn Scan.mention_at(self, at: Int) -> read Mention {
  @mentions.first_where(found => found.at == at) else panic("each name has a mention")
}

pub fn Scan.senses_at(self, at: Int) -> [Sense] { @mention_at(at).senses }

pub fn Scan.verb_at(self, at: Int) -> read FoundVerb? {
  claim (result is none) == @verbs.all(verb => verb.at != at)
  claim if result is some(verb) { verb.at == at and @verbs.has(verb) }

  verb = try @verbs.get(@verbs.partition_point(earlier => earlier.at < at))
  if verb.at == at { verb } else { none }
}

// Whether the line has a button in it, or seems to.
pub fn Scan.is_prompt(self) -> Bool { not @mentions.is_empty() or not @doubts.is_empty() }

pub fn Scan.names(self, old_control: Id) -> Bool {
  @mentions.any(mention => mention.senses.any(sense => sense.control == old_control))
}
