# Button Prompt Porter

A page that rewrites a game's Polish button prompts for a new controller. It picks the right case
and verb, catches lines where two actions now share a button, and asks when it can't be sure.

| Xbox | PC | PlayStation |
|-|-|-|
| Naciśnij przycisk A | Naciśnij spację | Naciśnij krzyżyk |
| Nie naciskaj przycisku A | Nie naciskaj spacji | Nie naciskaj krzyżyka |
| Wychyl prawą gałkę | Porusz myszą | Wychyl prawy drążek |
| Przycisk A służy… | *waits: Spacja or Spację?* | Krzyżyk służy… |

It runs in the browser with no server. It's written in Stet, whose pages are experimental, and has
been tried only in Chromium.

## Using it

Run `stet run --watch`, and open the address that it prints. The page starts on a sample game, and
**New** starts your own.

1. **Strings.** Paste or open the table: spreadsheet cells, CSV or `key=value` lines.
2. **Words.** Add the new platforms, and give each control its six cases, its symbol and its verbs.
   The usual controllers come filled in. Check them against your platform's own glossary. The
   game's pictures of buttons, other names, lead-ins and ordinary phrases go here too.
3. **Actions.** Map old controls to actions, and actions to each platform's controls.
4. **Review.** Read each line before and after. For one that waits, choose a form, move an action,
   approve it or reword it.
5. **Export.** Download or copy each platform's table, in the layout that you pasted.

Your work is kept in the browser, and **Save a copy** puts it in a file.

## The rules that it keeps

The rules are in `site/src/rules`, and `stet prove` checks their claims. The page gets its lines from
`port_all` in `sheets.stet`, so start reading there. `promises.stet` defines what its claims say.

A *mention* is a place where a line has an old control's name, symbol or listed picture. A *reading*
is one thing that it could mean: an action and a form, or no button. A line is *ready* when it can
be exported, and until then it *waits*. The localizer's *approval* includes her own rewording.

| Rule | Proved | Only tested |
|-|-|-|
| No old name is passed over. | Every form of every old control is looked for, including its picture and its other names. Each one that stands as whole words outside a placeholder, just as she typed it, is part of a mention. A row is only skipped as a header if no name is found in its text. | Which rows and column are read, where a word starts and ends, and finding a name with other capitals, spaces or accents. |
| A swap never replaces a mention twice. | A line that's ready without her approval is the old line with each mention replaced once. Nothing else changes but a mention's verb. | That a verb changes when it should. |
| Variables survive exactly. | Every ready line, her own wording too, is checked on every call for the old line's variables, in order. That check reads only the two texts, so nothing that she has listed or saved affects it. | What counts as a variable, and that a picture with one is refused and doesn't count. |
| So do other placeholders. | Porting never changes a placeholder. Every ready line, her own wording too, is also checked on every call for the old line's placeholders, in order. A listed picture isn't one. | What counts as a placeholder, including a closed tag that's spelled like a listed picture, and square brackets with an "=" outside one. Anything else is prose, and isn't protected. |
| Identifiers survive exactly. | This is checked on every call: a table is only exported if the page reads it back with the same identifiers, in order, each with its new text. | That the page reads a table as the game does, that the check passes a good table and refuses a bad one, and that the spaces round an identifier stay. |
| An unclear form waits. | A name with no verb before it has a reading for each form that's spelled that way, with each of its actions. Only her answer about that mention, a lead-in or a phrase rules one out. If those that are left call for different words, the line isn't ready without her approval. No table is exported while a line waits. | Which forms a verb rules out, and that a blank case may be spelled like any other. |
| A lead-in or a phrase never overrides her answer, or gives a name a case that it can't be in. | Neither touches a mention that she has answered, or a picture. A lead-in applies only to a name that can be in its case and isn't a verb's object. It rules out just that name's other cases, and never chooses between actions. | Which of them apply to a mention, the exceptions for a phrase (a word for "button" among them), the counts, and what the page proposes. |
| A shared button is caught. | If a line mentions two old controls whose actions are bound to one new control, it isn't ready without her approval. A mention doesn't count once she or a phrase has said that it's no button. | Two new controls with one name, and the notes about a pair in different lines. Two with just the same symbol aren't caught. |
| A line that needs a look is held back. | Once a check has found something, the line isn't ready without her approval. Its draft is still the old line with each settled mention replaced once. A name with an LF in it always needs a look. | That the checks find the other lines under "Lines that need a look", including other kinds of line break, and no more. |
| No line is ready with the wrong listed picture. | In a line that's ready without her approval, each listed picture that was found is part of a mention, and each mention that's read as a picture has become exactly the picture of its action's new control. One that she has called no button stays as it is. That no name or symbol becomes a picture is checked on every call. | Finding the pictures in a line, inside a placeholder too, and whose each is. Also that last check itself, and which pictures are refused. |
| An unlisted picture holds its line back, if the page recognizes it. | Once it's recognized, its line waits for her approval on every platform. | Recognizing it, which takes an old control's label in a tag. `<sprite=12>` has none, and is exported as it is, with no warning. |
| Outside the ported texts and her own edits, an export is her table byte for byte. | Nothing. | Writing each layout back, and keeping the line ends of a table that she edits in the page. |
| A control's name in another column is warned of. | Nothing. | All of it. A symbol or a picture there isn't warned of. |
| An approval that's out of date doesn't count. | Only a line's own approval for that platform counts. It lapses if the line gains or loses a mention, or a mention may now call for words or an action that she didn't see. It also lapses if a reading that she saw has gone, other than by her answer, a lead-in or a phrase. The line then waits, even if nothing else is wrong with it. | That a new approval holds. |
| A line waits only for a reason. | It waits only for a mention that isn't settled, a shared button, something that needs a look, a lapsed approval or a changed placeholder. | That a good line has none of those. |

Whole lines are also tested against a plain model, under drawn bindings, and whole tables in each layout.
Lines with pictures are tested against the same lines with symbols in square brackets.
Lines with drawn entries are tested against the same lines with her answers in their place.
Before there were entries, the page's tests were run against 40 planted mistakes. They caught 7 at first, and catch all 40
with the tests that were then added, so other mistakes in what the page draws may still get past them.

### Where the proofs stop

- They start from the lines and mentions that the page found. A prompt that it misses may be exported
  as it was, with no warning. REVIEWS.md has examples.
- That a mention gets the right action is only tested. So is that a name gets the right new words:
  its control, case, verb and capitals.
- They cover calls that return. Nothing proves that the rules never panic.
- They end at `port_all` and `finished_table`. It's only tested that the page gives those each line's
  own scan, saves a decision under the right line and platform, and draws and downloads what they return.
- The Polish grammar and the rules below are only tested, by `stet test`.
- Nothing checks what her own wording says, beyond its placeholders. It may have any listed picture,
  and a picture that she added stays even if she later gives it to another control.

## When a line waits

- A listed verb settles the form of a name that's its object, so "Naciśnij przycisk A" doesn't wait.
  A preposition or another word settles one only if she has made it a lead-in.
- While a line waits, nothing is exported for that platform. Leaving the line out would lose its
  identifier, and leaving it as it was would name the wrong button.
- A shared button holds back only a line that names both actions. The others get a note, and the
  Actions stage marks the pair.

## Teaching it a game's wording

She can add, edit and remove three kinds of entry under Words. They're saved with the project, work
with Undo, and hold on every platform and in later tables. No project starts with lead-ins or
phrases, and one that was saved before there were entries opens with none of the three kinds.

**Other names.** An old control may have other names, each with six cases. Every rule treats them as
that control's own, so the longest name wins, and two names of one control are never a shared
button. Gender and number come from the name that was found, and for a symbol from the main name.
Where Xbox is the old platform of the sample or a new project, its sticks come with "lewy drążek",
"lewy drążek analogowy" and "lewa gałka analogowa", and the same for the right.

**Lead-ins.** A lead-in is one or more words and a case, such as "za pomocą" and genitive. It meets a
name that comes right after it, past whatever may stand between a verb and its object, and rules out
that name's other cases.

- If several meet a name, only those with the most words count. If their cases differ, none applies.
- It doesn't apply to a symbol, to a listed verb's object, or to a name that can't be in its case.
- It never chooses between actions, and its own words don't change. If the readings that are left
  call for different words, the line waits.

**Ordinary phrases.** An ordinary phrase is one or more words, such as "oś Y", with an optional "ID
starts with". In lines whose identifier fits, a mention that's wholly inside the phrase is **Not a
button**. It doesn't apply to a mention that's in square brackets, is right after a lead-in's words,
or comes anywhere after a listed verb in its sentence.

Nor does a phrase apply to a mention that comes anywhere in its sentence after a form of "przycisk"
or "klawisz" (six cases, singular or plural), unless that word is inside the phrase. The word counts
also where it's part of another name. So with the phrase "A", `Skacz przyciskiem <b>A</b>.` and
`Skacz przyciskiem B lub A.` wait. This is meant to reach no further, so that phrase still frees
`A – Dalej`, which is then ready with its old button.

Lead-ins and phrases match whole words in any capitals, with only spaces between them. A blank one
does nothing. Neither applies to a mention that she has answered herself. Each acts as her answer
would, on doubts, shared buttons and approvals too. So an approval holds when one narrows its
readings, and lapses if a change opens a reading that she didn't see.

**In Review,** once she has chosen a case or **Not a button**, the page offers to remember it. It
proposes the word before the name as a lead-in, or the mention as a phrase, and says how many other
mentions that would apply to. She can change the proposal first. A mention that an entry settled
shows which entry, and she can still answer otherwise for that line. Under Words, each lead-in and
phrase shows how many mentions it applies to, and leads her to those lines.

Where those rules left room, the page does this:

- A line break or a tag between an entry's words stops it from matching.
- "Inside the phrase" means the words that match round this mention. A "przycisk" in another phrase,
  or in an earlier match of the same one, still stops it.
- A mention counts as answered until she changes or replaces her answer, even if that no longer fits
  because its action has gone. The line then asks her again.
- "In square brackets" includes prose, as in `[A niech to!]`. "Right after a lead-in's words" reaches
  as far as the lead-in would, as in "Użyj teraz A".
- If two controls share a spelling, a lead-in narrows only one that can be in its case.
- A count includes approved lines, and names that had only the lead-in's case anyway. An approved
  line doesn't show its mentions, or their entries.
- The proposed word is the one before any adverbs. Nothing is offered if no word leads to the name,
  if she chose only an action or the case of a verb's object, if her entries already say the same,
  or for a picture.

## Pictures of buttons

Each control, old or new, may have a **Picture** under Words: the text that the game's lines draw it
with, such as `<sprite name="xbox_a">`. It's saved with the project and works with Undo. Every
control starts with none, in earlier projects too.

- An old control's picture, exactly as she typed it, is a mention of that control. It's treated as
  the control's symbol in square brackets is, for actions, verbs, shared buttons, doubts and
  approvals. So no lead-in or phrase applies to it, and in another column it isn't warned of.
- It becomes the new control's picture, exactly as typed, whatever the line's capitals. If that
  control has none, the line is **Not mapped**, and says which picture is missing.
- A name or a symbol never becomes a picture.
- Her own wording may add or drop a listed picture, of any platform, as it may a name.
- A picture that she hasn't listed is a placeholder. It stays as it is, and may need a look.
- No line is ready with the wrong one of her listed pictures, unless she has approved or reworded
  it, or has said that it's no button.
- A picture that is or holds a variable is refused with the reason, on any platform, as
  `{BUTTON_A}`, `%PAD_A%`, `$pad_a` and `<sprite={0}>` are. A variable is a placeholder in braces, or
  one that starts with `%` or `$`, inside a tag too. `[pad_a]` and `[name]` are tags, which can be
  listed, and are then ported even if the game fills them in.
- Such a picture in a saved project counts as none, and Words says why until she changes it. So a
  line with `{BUTTON_A}` keeps that on every platform, and a rewording that dropped it waits.
- A tag that a closing tag closes stays, unless the listed picture includes both. So with `<B>` listed,
  only the first `<B>` in `<B> Unik <B>teraz</B>` is a picture. The other is a placeholder, and doesn't
  hold its line back.
- Square brackets round a listed picture are prose, so `[Naciśnij <sprite=12>]` is ported. With an "="
  outside any listed picture they're still a tag, so `[hint icon=<sprite=12> button=RT]` stays as it
  is, and needs a look on every platform. An "=" in other square brackets inside them doesn't count.
  Angle brackets round a tag are never a tag themselves, so what's in them is ported.

Where those rules left room, the page does this:

- A picture may be a tag, text from one tag to another (`[img]a.png[/img]`), a character's code
  (`\uE001`, `&#xE001;`) or one private-use character of an icon font. Anything else is refused with
  the reason, such as a bare word. So is a control's symbol, bare or in brackets, and a picture that
  another control of the same platform has.
- The longest wins, so `<pad>` isn't found in a listed `<pad><hold>`.
- A line needs a look on every platform if it has a new control's picture that's no old control's,
  since that stands for no known action. So does one with a listed picture inside a placeholder, as
  in `{hint:<sprite=12>}`, which her wording has to keep.
- `</b>` closes a listed `<B>` only if no `<b>` is open. A picture of several tags that has just one of
  a pair, as `<i><pad>` has in `<i><pad></i>`, stays as it is, and its line needs a look.
- A line needs a look where a new name or symbol is spelled like a listed picture, or a new picture
  would run into the text beside it.
- If her wording has a picture that she added, the line waits again once that's no longer listed.

## Lines that need a look

The page doesn't guess the wording of these lines. Each shows **Needs a look**, unless it waits for
another reason too, and quotes the word at fault, until the localizer approves or rewords it.
Capitals don't matter to any of these rules, though "PUŚĆ GO" also waits everywhere, since GO looks
like a button's label. The checks of gender, of a pressed stick and of the other side, and the lists of
nouns and verbs, are meant to reach no further than this says.

- **An unlisted picture.** A placeholder in angle or square brackets is a picture if no closing tag
  in its line closes it, and some whole run of letters and digits in it is an old control's symbol,
  or the word after "przycisk" in one of its names. So `<A>`, `<sprite name="xbox_a">` and `[Widok]` wait on
  every platform, and so does a `<b>` that's never closed. A closing tag and a variable in braces are
  never pictures. Until she lists it, it's a placeholder, so her wording has to keep it. The rule
  misses other labels, as in `<sprite=12>` and `<ButtonA>`.
- **A line break inside a name.** The line waits on every platform, since the new name has no break.
- **A symbol that would become a tag.** `[B]Naciśnij [A][/B]` waits where A becomes B, since the new
  `[B]` would take the closing tag.
- **A stick that's pressed.** A stick is an old control whose Press verb is "wychyl". If its name or
  symbol is the object of any listed form of "naciśnij", "wciśnij" or "kliknij", the line waits on
  every platform. That includes "naciśnij i przytrzymaj LS", "wciśnij LB + LS" and "wciśnij przycisk
  LS", and **Not a button** doesn't release it. If no name follows the verb, a stick anywhere in its
  clause counts, as in "wciśnij też LS". It misses other verbs ("przyciśnij"), a stick right after a
  comma, and a second object that's past other words ("wciśnij LB oraz też LS").
- **An unlisted control.** Any case of "drążek", "gałka", "krzyżak", "spust" or "bumper", singular
  or plural, that isn't part of a found name makes the line wait on every platform, whichever
  controls the old platform lists. A variable such as `{krzyżak}` doesn't count, but a tag of several
  words does, such as `<Użyj krzyżaka>`. It misses other nouns, such as "joystick" and "D-pad",
  unless she lists them as controls.
- **The other side.** Where an old name begins with a form of "lewy" or "prawy", and its sentence has
  any form of the other word outside every name and placeholder, the line waits on every platform, as
  "Steruj lewą gałką, a celuj prawą" does. "Lewo" and "prawo" don't count, and **Not a button** doesn't
  release it. It holds some good lines ("Naciśnij prawy spust, aby użyć lewej ręki"). It misses a word
  in another sentence or past an abbreviation's full stop, a word beside a symbol or a picture ("lewy +
  RT"), and other controls that share a noun ("przycisk Widok lub Menu").
- **An adjective.** Where the new name has another gender, the line waits if the word right before
  or after the name ends like an adjective of the old gender and case. Masculine, feminine, neuter
  and plural are four genders. Tags, variables, numbers and adverbs such as "lekko" don't part the
  two, but a comma or the end of a sentence does. The prepositions "we" and "na" after a name don't
  count. It misses an adjective that's further off ("Przycisk A jest zablokowany"), is beside a
  symbol or has a rarer ending ("duży"), and it holds some good lines ("Naciśnij przycisk A drugi raz").
- **A pronoun.** Where the new name has another gender, the line waits if "go", "ją" or "je" of the
  old gender stands right before or after a listed verb, later in the same sentence. "Go" is
  masculine, and also neuter where the verb takes the genitive ("nie puszczaj go"). "Ją" is feminine,
  and "je" neuter or plural. Tags and adverbs may stand between, as for an adjective. A symbol has
  the gender of its control's main name, so "Wychyl LS i przytrzymaj ją" is checked too. It misses other
  pronouns ("nie puszczaj jej"), a verb that isn't listed, and whatever follows an abbreviation's
  full stop, as in "np."
- **A preposition.** The line waits if "z", "ze", "w" or "we" stands right before a new name that
  needs the other form, as in "z spacji". A symbol isn't checked.
- **A subject.** Where just one of the two names is plural, and the name may be a nominative, the
  line waits if any word but "to", "oto" or a conjunction stands beside it: "Klawisze WASD służy…".
- **A second object.** Where a verb that takes the instrumental becomes one that doesn't, the line
  waits if a word follows the name, other than a listed verb or a usual preposition or conjunction.
  So "Kliknij lewym przyciskiem myszy wroga" waits, but not "… na wroga".

A name's gender is guessed from how its first word ends in the instrumental and the nominative, so a
foreign name such as "Escape" can be misjudged. Adjectives aren't checked while the old name's
instrumental is blank.

## Other things that you'll notice

- An answer about a mention holds on every platform. An approval holds on one, and the line waits
  again if what its mentions call for changes. Both follow a line into a newer table, as long as
  its identifier and text are the same. An approval doesn't lapse for a new doubt, or for a verb
  that stands apart, since her wording still names the right button.
- Any verb may take the accusative as well as its own case, as in "Kliknij lewy przycisk myszy".
- Cases are suggested only for a name whose noun and adjectives the page knows.
- If an old button has several actions, the one with the longest matching "ID starts with" wins. If
  they tie and need different words, the line waits.
- A line also waits for a missing form, verb, action or control, and for a lone letter such as the
  one in "plan B". So does one that seems to have an unlisted button, half a name, a name inside a
  placeholder, or a verb that stands apart. A symbol such as "Shift" is also found as "SHIFT", which
  waits if it's in brackets or has no verb before it.
- Those last checks go by patterns, and miss things, so read the preview. A "kwadrat" that's just a
  square needs **Not a button**.
- Even after a verb, the page asks whether these bare symbols are buttons: an X right after a number in
  digits ("naciśnij 2 X przycisk B"), and an I, O, U, W or Z right before a word in capitals ("NACIŚNIJ
  I PRZYTRZYMAJ"). Only spaces and tags may stand between. A real line break counts as a space here,
  and so do `&nbsp;` and `\u00a0`, but a typed `\n` doesn't. A whole name isn't asked about, nor is a
  symbol in square brackets that hold only buttons, nor any other letter ("NACIŚNIJ A ABY SKOCZYĆ").
  Once she has said that it's no button, the verb before it still counts as having an object. So
  the page may miss that it goes with a later name, or presses a stick, as in "WCIŚNIJ 2 X LS".
- Placeholders are `{name}`, `%s`, `%NAME%`, `$name`, `<tags>`, `[tags]`, `\n`, `\u00a0`, `&nbsp;`
  and the syntax of an ICU plural or select, unless she has listed a tag or a code as a picture. `[A]`
  and `[LT+RT]` are buttons if controls have those symbols, and brackets round several words are prose.
  A name with a placeholder for its space, as in `przycisk\u00a0A`, is read a word at a time, so its
  lone letter or half a name waits, unless a phrase frees it.
- A closing tag closes only the nearest open one of its name before it, so the first `[B]` in
  `[B] Unik [B]teraz[/B]` is a button. `</>` has no name, and closes nothing.
- The identifiers are in the first column, and a file has to be UTF-8. A row with no text cell, or
  with more cells than the first row, stops the table from being read. The sign that ends the first
  identifier is the separator, unless that row has a tab.
- In a table of tabs, a cell of several lines is one cell, whatever quotes the others have. It opens
  with a quote, has no tab inside, doubles its own quotes, and closes right before a tab or a row's
  end. Where any cell has a stray quote, a cell of one line is read and written just as it stands,
  quotes and all. Her wording can't add a break to such a cell, and a cell of several lines that she
  rewords as one loses the quotes round it.
- A table of tabs with no stray quote is read as a spreadsheet would read it, so a quoted cell may
  have a tab too. There, a quotation that opens one row's text and closes a later row's makes one
  cell of those rows, and the identifiers inside it are ported as text.
- A CR with no LF right after it, outside a quoted cell, stops the table from being read, in every
  layout, and Strings gives the line. That includes the first CR of CR CR LF, and one at the file's
  end. Lines of `key=value` have no quoted cells. The field shows such a CR as any other break, and
  keeps it on a row that she hasn't edited, so the file has to be saved with other line ends.
- A row with no separator is skipped if it's a comment, or is in square brackets with at most a
  comment after them, as `[menu] ; główne` is. `[A] Skok` stops the table from being read.
- If an old control's name, in any of its six cases, is in a column that's neither the identifiers
  nor the ported one, Strings and Export give that column's heading, the number of such rows and
  the first one's identifier. A symbol alone doesn't count, and the header's own row does. The
  warning doesn't hold the export back.
- A column that she has chosen is found by its heading in a table that's pasted later. An opened
  file picks its own.
- An edit in the page leaves the other line ends as they were. An added row ends as the first row
  does, and a break that she adds inside a quoted cell is LF. The browser doesn't pass on the line
  ends of pasted text, so open a file to keep its CRLF.
- The first row is a header, and isn't ported, if it starts with a word such as "id", "key" or "name",
  or has a cell such as "pl" or "text". It's ported all the same if its text names a button. Lines of
  `key=value` have no header.
- With 10,000 lines like the sample's and three platforms, we measured about 1.6 seconds for each
  paste or edit of the table, and one for an answer. Searching five more columns for names adds
  about a third to an edit.
- Fifty entries left an edit of that table about as fast, and added up to two fifths to an answer.
  With any lead-in or phrase, a change under Words also reads the lines again for its counts, which
  takes about half as long as an edit.
- With a picture for every control, opening that table took about a quarter longer.

## Stet's parts

The page uses Stet's look, data_table, code_view, undo, tabs, menus, dialog, toasts, MultiSelect,
uploads and icons. It leaves these:

- **diff_view** finds changes by comparing texts, so it can't show a choice that's still open.
- **data_table's grid** edits a record's own fields, and these tables' columns aren't fields.
- **code_view's CodeField** edits a var, and the string table is saved at each key.
- **uploads' DropZone** also takes pasted files, and cells that are copied from a spreadsheet may
  come with a picture of themselves.
- **panes** fill a parent of fixed height, and the open line has to grow with its questions.
- **data_table** isn't used for other names, since six long forms don't fit across a control's card.
- **tooltips** and **shortcuts** would serve only Undo and Redo.
