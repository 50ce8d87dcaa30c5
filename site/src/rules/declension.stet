// Suggests the six cases of a control's name, to save typing. It only knows the nouns listed here,
// and offers nothing for any other, since a wrong form would end up in the game.
import unicode
import ./capitals
import ./grammar { Form }

// Each row has the cases in the order of `Form`.
const nouns: List<Text> = [
  "przycisk przycisku przyciskowi przycisk przyciskiem przycisku",
  "klawisz klawisza klawiszowi klawisz klawiszem klawiszu",
  "spust spustu spustowi spust spustem spuście",
  "bumper bumpera bumperowi bumper bumperem bumperze",
  "drążek drążka drążkowi drążek drążkiem drążku",
  "krzyżak krzyżaka krzyżakowi krzyżak krzyżakiem krzyżaku",
  "krzyżyk krzyżyka krzyżykowi krzyżyk krzyżykiem krzyżyku",
  "kwadrat kwadratu kwadratowi kwadrat kwadratem kwadracie",
  "trójkąt trójkąta trójkątowi trójkąt trójkątem trójkącie",
  "panel panelu panelowi panel panelem panelu",
  "ekran ekranu ekranowi ekran ekranem ekranie",
  "kółko kółka kółku kółko kółkiem kółku",
  "gałka gałki gałce gałkę gałką gałce",
  "strzałka strzałki strzałce strzałkę strzałką strzałce",
  "ikona ikony ikonie ikonę ikoną ikonie",
  "spacja spacji spacji spację spacją spacji",
  "mysz myszy myszy mysz myszą myszy",
  "klawisze klawiszy klawiszom klawisze klawiszami klawiszach",
]

const adjective_stems: List<Text> = [
  "lew", "praw", "górn", "doln", "środkow", "boczn", "tyln", "dotykow", "analogow", "kierunkow",
]

// The endings of a masculine adjective, and of a feminine one.
const adjective_endings: List<Text> = ["y ego emu y ym ym", "a ej ej ą ą ej"]

// Declines a name's first noun and the adjectives round it. Whatever follows them stays as it is,
// as "myszy" does in "lewym przyciskiem myszy".
pub fn decline(name: Str) -> Map<Form, Text>? {
  words = name.words().list()
  noun_at = try words.find_where(word => adjective_cases(word) is none)
  var declined = words[..noun_at].filter_map(adjective_cases)
  noun = try noun_cases(words[noun_at])
  declined.push(noun)
  for word in words[noun_at + 1..] { declined.push(adjective_cases(word) else break) }
  if words.get(declined.size) is some(next) and may_be_adjective(next, noun) { return none }

  var forms = Map<Form, Text>()
  for form in Form.all {
    if not form.is_case() { continue }
    var parts = declined.map(cases => cases[Int(form)])
    for word in words[declined.size..] { parts.push(word) }
    forms[form] = parts.join(" ")
  }

  forms
}

pub fn is_control_noun(word: Str) -> Bool { nouns.any(cases => cases.words().list().has(word)) }

// Whether a word ends as this noun's adjective would. A label, a short word such as "na", or a
// known noun such as "myszy" isn't one.
fn may_be_adjective(word: Str, noun: [Text]) -> Bool {
  if capitals.starts_upper(word) or word.char_count() < 3 or is_control_noun(word) { return false }
  if noun[Int(Form.instrumental)].ends_with("ą") { return word.ends_with("a") }
  if noun[0].ends_with("o") or noun[0].ends_with("e") { return word.ends_with("e") }
  word.ends_with("y") or word.ends_with("i")
}

fn noun_cases(word: Str) -> List<Text>? {
  row = try nouns.first_where(cases => cases.starts_with("{unicode.lower(word)} "))
  row.words().list().map(form => "{form}")
}

fn adjective_cases(word: Str) -> List<Text>? {
  lower = unicode.lower(word)
  stem = try adjective_stems.first_where(start => lower.starts_with(start))
  row = try adjective_endings.first_where(
    endings => endings.starts_with("{lower.trim_prefix(stem)} ")
  )
  row.words().list().map(ending => "{stem}{ending}")
}
