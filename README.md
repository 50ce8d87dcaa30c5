# Button Prompt Porter

This page rewrites a game's Polish button prompts for a new controller. It picks the right case and
verb, catches lines where two actions now share a button, and asks when it can't be sure. It's for
the game's localizer, who is "she" below.

It runs in the browser with no server. It's written in Stet, whose pages are experimental, and has
been tried only in Chromium. It can miss a prompt, so read its preview, and see [Limits](#limits).

## Porting a table

Run `stet run --watch`, and open the address that it prints. The page starts on a sample game, which
was written for Xbox and is going to PC, PlayStation and Switch.

1. Under **Strings**, replace the table with this one.

   ```
   TUT_JUMP=Naciśnij przycisk A, aby skoczyć.
   TUT_LOOK=Wychyl prawą gałkę, {hero}.
   TUT_CLIMB=Przycisk A służy do wspinaczki.
   ```

2. **Words** has each controller's names and verbs, and **Actions** says what each button does on
   each platform. The sample has both filled in.
3. Under **Review**, two lines are ready for PC. TUT_CLIMB needs a choice, since "Przycisk A" could
   become "Spacja" or "Spację". Choose **Spacja**.
4. Under **Export**, download `strings.pc.txt`.

   ```
   TUT_JUMP=Naciśnij spację, aby skoczyć.
   TUT_LOOK=Porusz myszą, {hero}.
   TUT_CLIMB=Spacja służy do wspinaczki.
   ```

**New** starts your own game. The usual controllers come filled in, so check them against your
platform's own glossary. Your work is kept in the browser, Undo takes back your changes, and **Save
a copy** puts it in a file.

## Terms

- A *line* is one identifier and its text.
- A *control* is a button, a key or a stick. An *old* one is on the platform that the game was
  written for. An *action*, such as Jump, leads from old controls to one on each new platform.
- A control's *forms* are its *name* in six cases ("przycisk A"), its *symbol* ("A"), and any
  *picture* that she has listed, which is the text that the game draws it with (`<sprite=12>`).
- A *placeholder* is text that the game interprets, such as a tag. A *variable* is one that it fills
  in.
- A *mention* is a place where a line has a form of an old control. A *reading* is one thing that it
  could mean: an action and a form, or no button. It's *settled* once all its readings call for the
  same words.
- Her *answer* chooses between a mention's readings. An *entry* under Words does that for many
  lines: a *lead-in* gives the case of the name after it, and a *phrase* says that a mention is no
  button.
- A line is *ready* when it can be exported, and until then it *waits*. It *needs a look* when a
  check suspects its *draft*, which is the page's own rewrite.
- Her *approval* accepts a line for one platform, as drafted or in her own wording. It *lapses* when
  it's out of date.

## What is proved, and what is only tested

`stet prove` proves these for every input. The claims start at `port_all` in
`site/src/rules/sheets.stet`, and `promises.stet` defines what they say.

- **No old name is passed over.** Each form of an old control that stands as whole words outside a
  placeholder, just as she typed it, is part of a mention. A row isn't skipped as a header if a name
  is found in its text. Where words end, and finding other capitals, spaces or accents, are only
  tested.
- **A swap never replaces a mention twice.** A draft is the old line with each settled mention
  replaced once, and nothing else changed but its verb. A line that's ready without her approval is
  that draft. That it gets the right action, control, case, verb and capitals is only tested.
- **Variables and other placeholders survive exactly.** A draft never changes one. Every ready line,
  her own wording too, is also checked on every call for the old line's, in order. Nothing that she
  lists affects the check of variables. What counts as either is only tested.
- **Identifiers survive exactly.** This is checked on every call: a table is only exported if it
  reads back with the same identifiers, in order, each with its new text. That check itself is only
  tested, and so is that the page reads a table as the game does.
- **An unclear form waits.** A name with no verb before it has a reading for each form that's
  spelled that way, with each of its actions. Only her answer or an entry rules one out. If the rest
  call for different words, the line isn't ready without her approval. Which forms a verb rules out
  is only tested.
- **An entry never overrides her answer,** or applies to a picture. A lead-in applies only to a name
  that can be in its case and isn't a verb's object. It rules out just that name's other cases, and
  never chooses between actions. Which entries meet a mention is only tested.
- **A shared button is caught.** If a line mentions two old controls whose actions are bound to one
  new control, it isn't ready without her approval. Two new controls with one name are only tested.
- **A line that needs a look isn't ready without her approval.** A name with an LF in it always
  needs one, and so does an unlisted picture that the page recognizes. What the checks find is
  otherwise only tested.
- **A picture that was found isn't exported wrong.** In a line that's ready without her approval,
  each listed picture that was found is part of a mention, and has become its action's new picture
  unless she called it no button. That no name or symbol becomes a picture is checked on every call.
  That check, finding the pictures, and whose each is, are only tested.
- **An approval that has lapsed doesn't count,** and its line waits. Only the approval for that
  identifier, text and platform counts. That a new one holds is only tested.
- **A line waits only for a reason:** a mention that isn't settled, a shared button, something that
  needs a look, a lapsed approval or a changed placeholder. That a good line has none is only
  tested.
- **No table is exported while one of its lines waits.**

The proofs start from the lines and mentions that the page found, and don't rule out a panic. They
end at `port_all` and `finished_table`, so what the page passes to those, saves, draws and downloads
is only tested. So are the Polish grammar, that an export keeps the table's other bytes, and every
other rule below. `stet test` also compares generated lines and tables with plain models.

Speed is only tested too. `site/src/rules/sheets.tests` counts the work of porting, and limits it
for lines of many sentences, for one long sentence and for 10,000 short lines. It also checks that
doubling a generated line takes less than five times the work.

## The rules

### Tables

A table is UTF-8 text: a spreadsheet's cells, CSV, or lines of `key=value`. Its export is the same
table, byte for byte, apart from the ported texts.

- The identifiers are in the first column. The sign that ends the first one is the separator, unless
  that row has a tab.
- The first row is a header if it starts with a word such as "id", "key" or "name", or has a cell
  such as "pl" or "text". It's ported all the same if its text names a button. Lines of `key=value`
  have no header and no quoted cells.
- A column that she has chosen is found by its heading in a table that's pasted later. An opened
  file picks its own.
- A row with no separator is skipped if it's a comment, or is in square brackets with at most a
  comment after them. Any other row with no text cell, such as `[A] Skok`, stops the table from
  being read. So does one with more cells than the first row.
- A CR with no LF right after it, outside a quoted cell, also stops it, and Strings gives the line.
  That includes CR CR LF, and a CR at the file's end. The field keeps such a CR on rows that she
  hasn't edited, so the file has to be saved with other line ends.
- A table of tabs is read as a spreadsheet would read it, unless it has a stray quote. Then a quoted
  cell counts only if it has several lines and no tab, doubles its own quotes, and closes right
  before a tab or a row's end. It loses its quotes if she rewords it as one line. Any other cell is
  read and written as it stands, and her wording can't add a break to it.
- An edit in the page leaves the other line ends as they were. An added row ends as the first row
  does, and a break that she adds inside a quoted cell is LF. Pasted text loses its CRLF, so open a
  file to keep that.
- If an old control's name is in a column that's neither the identifiers nor the ported one, header
  included, Strings and Export give its heading, the number of such rows and the first one's
  identifier. That doesn't hold the export back.

### Placeholders

- A variable is a placeholder in braces, or one that starts with `%` or `$`, inside a tag too. The
  syntax of an ICU plural or select counts, but its branches are prose.
- The other placeholders are `<tags>`, `[tags]` such as `[name]`, and codes such as `\n`, `\u00a0`
  and `&nbsp;`. Anything else is prose, and isn't protected.
- `[A]` and `[LT+RT]` are buttons if controls have those symbols. Square brackets round several
  words with no "=" are prose, and so are angle brackets round a tag.
- A closing tag closes only the nearest open tag of its name before it, and `</>` closes nothing. So
  the first `[B]` in `[B] Unik [B]teraz[/B]` is a button. Capitals have to match to tell a tag from
  a symbol, but not to tell it from a picture.

### Names, verbs and actions

- The longest name wins. A name with a placeholder for its space, as in `przycisk\u00a0A`, is read a
  word at a time.
- An old control may have other names, each with six cases, which every rule treats as its own. An
  old Xbox starts with "lewy drążek", "lewy drążek analogowy" and "lewa gałka analogowa", and the
  same for the right.
- Cases are suggested only for a name whose noun and adjectives the page knows. A case that's left
  blank may be spelled like any other.
- A listed verb settles the case of its object, and changes with the control. Tags, variables,
  numbers and adverbs such as "lekko" may stand between the two. Any verb may take the accusative as
  well as its own case, as in "Kliknij lewy przycisk myszy".
- If an old control has several actions, the one with the longest matching "ID starts with" wins. If
  they tie and need different words, the line waits. It also waits for a missing form, picture,
  verb, action or control.
- A shared button holds back only a line that names both actions, and a mention that's no button
  doesn't count. Other lines get a note, and Actions marks the pair.
- She's asked whether a lone letter is a button, as in "plan B", unless it follows a verb or is in
  square brackets that hold only buttons. A symbol such as "Shift" is also found as "SHIFT", and
  she's asked about that if it's in brackets or has no verb before it.
- Even after a verb, she's asked about a bare X right after a number in digits ("naciśnij 2 X
  przycisk B"), and a bare I, O, U, W or Z right before a word in capitals ("NACIŚNIJ I
  PRZYTRZYMAJ"). Only spaces and tags may stand between. A real line break, `&nbsp;` and `\u00a0`
  count as spaces here, but a typed `\n` doesn't.

### Answers and approvals

- An answer holds on every platform, and an approval on one. Both follow a line into a newer table,
  as long as its identifier and text are the same.
- A mention counts as answered until she changes her answer. If that no longer fits, because its
  action has gone, the line asks her again.
- An approval lapses if the line gains or loses a mention, or a mention may now call for words or an
  action that she didn't see. It also lapses if a reading that she saw has gone, other than by her
  answer or an entry. It doesn't lapse just because the line now needs a look.
- Her own wording has to keep the placeholders, but may add or drop any platform's listed picture.
  The line waits again once a picture that she added is no longer listed.
- An approved line doesn't show its mentions or their entries.

### Lead-ins and phrases

No project starts with entries, and an older one opens with none. They hold on every platform and in
later tables, and each acts as her answer would. They match whole words in any capitals, with only
spaces between them, so a tag or a line break stops a match. A blank one does nothing.

A lead-in is one or more words and a case, such as "za pomocą" and genitive. It meets the name after
it, as far off as a verb's object may be, and its own words don't change. It doesn't apply to a
symbol. If several meet a name, only those with the most words count, and if their cases differ,
none applies. If two controls share a spelling, it narrows only one that can be in its case.

A phrase is one or more words, such as "oś Y", with an optional "ID starts with". A mention that's
wholly inside it is no button, except in just these places:

- It's in square brackets, even round prose, as in `[A niech to!]`.
- It's within reach of a lead-in's words, as in "Użyj teraz A".
- It's after a listed verb in its sentence.
- It's after any case of "przycisk" or "klawisz" in its sentence, unless that word is inside this
  very match. The word may be part of another name, so "Skacz przyciskiem B lub A" waits.

Once she has chosen a case or **Not a button** in Review, the page offers to remember it, and says
how many other mentions that would apply to. It proposes the word before the name and any adverbs as
a lead-in, or the mention as a phrase, and she can change that first. Nothing is offered for a
picture, for a choice of just an action or of an object's case, if no word leads to the name, or if
her entries already say the same.

A mention shows the entry that settled it, and she can still answer otherwise. Words counts each
entry's mentions, and leads her to their lines. The count includes approved lines, and names that
had only the lead-in's case anyway.

### Pictures

Each control, old or new, may have a **Picture** under Words, and starts with none.

- A picture may be a tag, text from one tag to another (`[img]a.png[/img]`), a character's code
  (`\uE001`, `&#xE001;`) or one private-use character. `[name]` can be listed, and is then ported
  even if the game fills it in.
- Anything else is refused. So is a control's symbol, bare or in brackets, another control's picture
  on that platform, and one that is or holds a variable, such as `<sprite={0}>`. A saved picture
  with a variable counts as none, and Words says why.
- An old control's picture, exactly as typed, is treated as its symbol in square brackets is. It
  becomes the new control's picture, exactly as typed, whatever the line's capitals.
- The longest wins, so `<pad>` isn't found in a listed `<pad><hold>`.
- A tag that's closed stays, unless the picture includes its closing tag too. So with `<B>` listed,
  only the first `<B>` in `<B> Unik <B>teraz</B>` is a picture. `</b>` closes a listed `<B>` only if
  no `<b>` is open.
- Square brackets round a picture are prose, so `[Naciśnij <sprite=12>]` is ported. They're a tag if
  they have an "=" outside any listed picture or inner square brackets, as `[hint icon=<sprite=12>]`
  has.

### Lines that need a look

Each of these shows **Needs a look**, unless it waits for another reason too, and says what's at
fault, until she approves or rewords it. **Not a button** doesn't release the first group, which
holds on every platform. A sentence ends at ".", "!" or "?", apart from a decimal point. Capitals
matter only for an unlisted label and a listed picture. The checks of gender, sticks and the other
side, and their lists of words, are meant to reach no further than this says.

- **An unlisted label.** A capitalized word follows a listed verb, or a word that starts with
  "przycisk" or "klawisz", as in "Naciśnij L3". In a line of capitals only a short word counts, such
  as the GO of "PUŚĆ GO".
- **Half a name.** A name's noun stands alone ("Steruj gałką"), or its adjective is joined to
  another name ("lewą i prawą gałką").
- **An unlisted control.** Any case of "drążek", "gałka", "krzyżak", "spust" or "bumper" stands
  outside a name, whichever controls are listed.
- **The other side.** A name begins with a form of "lewy" or "prawy", and its sentence has a form of
  the other word outside every name and placeholder: "Steruj lewą gałką, a celuj prawą". "Lewo" and
  "prawo" don't count.
- **A name inside a placeholder.** A placeholder of several words, or a list such as `[L3+A]`, has a
  name in it. In a tag, an unlisted control counts too, as in `<Użyj krzyżaka>`. `{krzyżak}`
  doesn't.
- **A line break inside a name.** The new name would lose it.
- **A stick that's pressed.** A stick is an old control whose Press verb is "wychyl". Here it's the
  object of "naciśnij", "wciśnij" or "kliknij", as in "naciśnij i przytrzymaj LS", "wciśnij LB + LS"
  and "wciśnij przycisk LS". If no name follows the verb, a stick anywhere in its clause counts,
  past a colon or a dash too.
- **An unlisted picture.** An opening tag that nothing closes has a whole run of letters and digits
  that's an old control's symbol, or the word after "przycisk" in one of its names. So `<A>`,
  `<sprite name="xbox_a">`, `[Widok]` and an unclosed `<b>` wait. It's a placeholder until she lists
  it.
- **A listed picture that can't be ported.** It's a new control's and no old one's, or it's inside a
  placeholder, as in `{hint:<sprite=12>}`, or it has just one tag of a pair, as a listed `<i><pad>`
  has in `<i><pad></i>`.

The rest depend on the platform. A name's gender is masculine, feminine, neuter or plural. It's
guessed from the first word of the name that was found, or for a symbol, of the main name. Words are
side by side past whatever may stand between a verb and its object.

- **A verb that stands apart.** It may go with a name in its sentence whose new control needs
  another verb or case: "Pociągnij i przytrzymaj RT".
- **An adjective.** The gender changes, and a word beside the name ends like an adjective of the old
  gender and case. "We" and "na" after a name don't count. This isn't checked while the old
  instrumental is blank.
- **A pronoun.** The gender changes, and "go", "ją" or "je" of the old gender stands beside a listed
  verb, later in the sentence. "Go" is masculine, and also neuter where the verb takes the genitive.
  "Ją" is feminine, and "je" neuter or plural.
- **A preposition.** "Z", "ze", "w" or "we" stands before a new name that needs its other form, as
  in "z spacji". A symbol isn't checked.
- **A subject.** Just one of the two names is plural, the name may be a nominative, and a word other
  than "to", "oto" or a conjunction stands beside it: "Klawisze WASD służy".
- **A second object.** A verb that takes the instrumental becomes one that doesn't, and a word
  follows the name, other than a listed verb or a usual preposition or conjunction: "Kliknij lewym
  przyciskiem myszy wroga".
- **A draft that would be misread.** A new symbol would take a closing tag, as in
  `[B]Naciśnij [A][/B]` where A becomes B. Or a new name or symbol is spelled like a listed picture,
  or a new picture would run into the text beside it.

## Limits

The worst come first. The examples are from the sample game, ported to PC, unless they say
otherwise. Each `\n` is typed as two characters.

**An old button is exported with no warning.**

- A prompt that's read as an identifier isn't ported, as with a row `[A] <color=red>Skok</color>`
  among lines of `key=value`, or a sheet whose columns are `pl` and then `id`.
- Unknown headings may port the wrong column, such as Id under `Key,Id,English (en),Polish (pl)`.
- Symbols and pictures in another column aren't warned of, as after the unquoted comma of
  `TUT_2,Aby zrobić unik, naciśnij B.` in a table of three columns.
- A row in square brackets is skipped, even `[Naciśnij przycisk A]`.
- A picture with no known label is missed until she lists it, as `<sprite=12>` and `<ButtonA>` are.
  `Ⓐ` and `\I[12]` can't be listed.
- A button that's drawn by a variable, such as `{BUTTON_A}`, is exported Unchanged.
- A listed picture that ends in a letter or a digit can be missed in brackets or braces if a letter
  follows it, as in `[\uE001Dalej]`.
- A refused picture's reason shows after Enter, but is lost on a click elsewhere. So if she types
  `<sprite=12` and clicks Review, nothing says that it wasn't saved.
- A name is missed between underscores or color codes, as in `_przycisk A_` and `§eRT§r`.
- A name with a word for its label may be missed when something parts it, so `przycisk\nWidok`,
  `PRZYCISK <b>WIDOK</b>` and `przycisk “Widok”` don't wait as half a name.
- Letters that are written as codes hide a name or a verb, as in
  `Wychyl praw\u0105 ga\u0142k\u0119`.
- Unlisted words for a control are missed, as in "Steruj joystickiem", "Naciśnij przycisk x" and,
  from PC, "Zatwierdź Enterem" and "Kliknij lewym przyciskiem". So is the symbol in `{hint:[A]}`.
- An unlisted label is missed in brackets, in capitals or after another button, as in `[L3] Sprint`,
  "NACIŚNIJ START" and "Naciśnij RT + L3". From PlayStation, so are `[X]` and `×` for ✕.
- A second control that borrows a noun is missed in "przycisk Widok lub Menu", beside a symbol
  ("lewy + RT") and in another sentence.
- A phrase can free a real button, as "A" does in "A – Dalej". "X" likewise hides the shared button
  in "X przeładowuje, a przyciskiem Y otwierasz".
- "np." ends a sentence for every rule, so the phrase "A" frees "Naciśnij np. A", and "Wciśnij np.
  lewą gałkę" is ready with WASD.

**A wrong button or text is exported with no warning.**

- Two rows with one identifier and text share their answers and approvals, as
  `hint=Naciśnij przycisk A.` does under both `[menu]` and `[gra]`.
- In a table of tabs with no stray quote, a quotation that opens in one row (`"Idź tam,`) and closes
  in a later one (`i wróć."`) makes one cell of them, and the identifiers inside it are ported as
  text.
- The file name in an unlisted `[img]RT.png[/img]` is rewritten, as `LPM.png`.
- A quoted identifier keeps its quotes, so `"MENU_1" = "Naciśnij przycisk A.";` gets Jump's key, not
  Confirm's.
- An ordinary word that's a control's name is replaced, so from PlayStation "Biegasz w kółko" needs
  **Not a button**.
- A pressed stick is missed past a line break (`Wciśnij\nlewą gałkę`), a comma ("Wciśnij RT, LS") or
  other words after a first object ("Wciśnij RT oraz też LS"), and after an unlisted verb
  ("Przyciśnij lewą gałkę").
- After **Not a button**, a letter still counts as its verb's object, so "WCIŚNIJ 2 X LS" is then
  ready with WASD.
- From PC, a click of the mouse becomes a stick, so "Kliknij myszą" is ready as "Kliknij prawym
  drążkiem".
- Two new controls with just the same symbol aren't a shared button, so `[Shift] Skok [Shift] Unik`
  can be ready.
- Her wording is checked only for its placeholders, so a `<sprite=1>` that she added stays after she
  gives it to another control. "Naciśnij klawisz E", written while that key's picture was missing,
  stays after she renames it.
- Choosing a case also fixes the action, so "Użyj przycisku B" doesn't ask again when B gains a
  second one.
- A suggested symbol is only the name's last word, so "klawisz Caps Lock" gives `[Lock]`.
- A new picture's quotes are doubled in a table of tabs with no stray quote, as in
  `"<sprite name=""key_space"">"`, which doesn't suit a game that just splits at tabs.

**Wrong Polish is exported with no warning.**

- An unlisted verb or form stays, so "Odchyl mysz" and "Wychylcie mysz" are ready.
- Agreement is missed when it's further off ("Naciśnij spację, który świeci"), past a line break
  (`przytrzymaj\ngo`), or in another pronoun ("nie puszczaj jej"). So is an adjective that has a
  rarer ending ("duży") or stands beside a symbol, and a pronoun whose verb isn't listed.
- A foreign name's gender may be misjudged, as with "Escape".
- A proposed lead-in takes the first case that fits her choice, so from PC, "na spacji" may offer
  "na" as genitive, which then gives "na krzyżyka".
- An approval outlasts a change to a verb that stands apart, so "Porusz w górę myszą" stays once
  mysz has another.

**She has extra work.**

- Prose that's taken for a tag can't be reworded, as in
  `zdrowie <50%, naciśnij przycisk A -> leczenie`, so she has to edit the table.
- Some good lines need a look, such as "Naciśnij prawy spust, aby użyć lewej ręki" and "Naciśnij
  przycisk A drugi raz".
- With 10,000 lines and three platforms, each paste, edit or answer takes a second or two.
- A line may be of any length, but one with twice the prompts takes up to about four times as long.
  With 600 sentences of two prompts each, porting it takes under a second.

## Stet's parts

The page uses Stet's look, data_table, code_view, undo, tabs, menus, dialog, toasts, MultiSelect,
uploads and icons. It leaves these:

- **diff_view** finds changes by comparing texts, so it can't show a choice that's still open.
- **data_table's grid** edits a record's own fields, and these tables' columns aren't fields.
- **code_view's CodeField** edits a var, and the string table is saved at each key.
- **uploads' DropZone** also takes pasted files, and cells that are copied from a spreadsheet may
  come with a picture of themselves.
- **panes** fill a parent of fixed height, and the open line has to grow with its questions.
- **data_table** isn't used for other names, since six long forms don't fit across a control's card.
- **tooltips** and **shortcuts** would serve only Undo and Redo.
