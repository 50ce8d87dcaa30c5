# Reviews

Bugs 1, 3 and 13 have since been fixed. So have bug 11, apart from "przycisk Widok lub Menu", and the
gap "A tag that has a listed picture in it is no longer protected". The other findings are open.

## 2027-01-08, at ce84a3f

I tried the page in Chromium with the sample game's words, and with a new game from PC. That covered
pictures (swapped, shared, inside placeholders and refused), phrases, lines in capitals, other kinds
of markup, and each table layout, with a byte-order mark, comments, quotes and CRLF. I found six bugs.

These went right: swaps, shared buttons, unclear forms, lapsed approvals, two tabs, a reload, full
storage, and getting replaced work back by Undo or from a copy. So did 10,000 lines with pictures,
another table pasted over those, and one line with 400 mentions. None took more than seconds.

### Bugs, worst first

Each gives a wrong line that's ready to export, with no warning.

**1. A stray quote in one cell hides a prompt in another cell that has two lines.** Paste this, with
a tab for each `→`:

```
id→pl→note
TUT_1→Naciśnij <sprite name="xbox_a">.→skok
TUT_2→"Uwaga!
Naciśnij przycisk B."→unik
```

List that picture for the old przycisk A, and any picture for PC's spacja.

- Right: TUT_2 is `Uwaga!` and `Naciśnij klawisz Shift.` on PC, as it is when TUT_1 has `<sprite=12>`
  instead. Or else the table is refused. Pictures with quotes are the ticket's usual kind.
- Seen: there are three lines, and the third has the identifier `Naciśnij przycisk B."`. It's
  Unchanged, and PC's download still says "przycisk B". With `Karczma "Pod Dębem"` as the first text,
  and no pictures, all three platforms export that button.

**2. A picture can be refused with no reason shown.** Paste `TUT_1=Naciśnij <sprite=12>, aby skoczyć.`
Under Words, type `<sprite=12` as przycisk A's Picture, and click Review without pressing Enter. Or
type `\I[12]` for a line that has that, and click the next control, as one does when listing several.

- Right: the ticket says that the page "may refuse a picture that it can't use, and then says why".
- Seen: the picture isn't saved, and no message is on the page after the click, or on coming back to
  the control. The line is Unchanged, and keeps the Xbox picture. After Enter, the reason does show.

**3. In capitals, the word "I" is replaced by a button.** Start a game from PC, and add the control
"klawisz I". Give it an action that's trójkąt on PlayStation, and klawisz E one that's kwadrat. Paste
`QTE_1=NACIŚNIJ I PRZYTRZYMAJ KLAWISZ E`.

- Right: `NACIŚNIJ I PRZYTRZYMAJ KWADRAT`, or a question. It means "press and hold", and in lower
  case it's ported correctly.
- Seen: `NACIŚNIJ △ PRZYTRZYMAJ KWADRAT`, as Rewritten. Likewise, in the sample game,
  `NACIŚNIJ 2 X PRZYCISK B` ("twice") is exported for PC as `NACIŚNIJ 2 E KLAWISZ SHIFT`.

**4. An abbreviation's full stop lets a phrase free a button.** Add the phrase "A" for DLG_, and paste
`DLG_1=Skacz dowolnym przyciskiem, np. A.` and `DLG_2=Naciśnij np. A.`

- Right: both wait. The ticket and README.md say that a phrase doesn't apply anywhere in a sentence
  after "przycisk" or a listed verb. README.md excepts "np." only from the check of pronouns.
- Seen: both are Unchanged on all three platforms. "np." also hides a verb where there's no phrase:
  `Wychyl np. prawą gałkę.` is exported for PC as `Wychyl np. mysz.`, and `Wciśnij np. lewą gałkę.`
  as `Wciśnij np. klawisze WASD.` Both should need a look, as `Wychyl w górę prawą gałkę.` does.

**5. A listed picture is missed inside brackets or braces if a letter follows it.** List `\uE001` for
the old przycisk A, and `\uE101` for PC's spacja, each typed as six characters. Paste
`TUT_1=[\uE001Dalej]` and `TUT_2={hint:\uE001Dalej}`.

- Right: by README.md, the first is `[\uE101Dalej]` on PC, and the second needs a look. The ticket says
  that no line is ready with the wrong listed picture. `\uE001Dalej` and `[\uE001 Dalej]` are ported.
- Seen: both are Unchanged on all three platforms, and PC's download has the Xbox picture.

**6. A whole name isn't found between underscores.** Paste `TUT_1=Naciśnij _przycisk A_, aby skoczyć.`
or `TUT_2=Naciśnij __przycisk A__.`, which are Markdown's italics and bold.

- Right: `Naciśnij _spację_, aby skoczyć.` on PC, or a line that waits. It's a listed name after a
  listed verb, in no placeholder, and `**przycisk A**` is ported.
- Seen: both are Unchanged on all three platforms. So are `Naciśnij §eRT§r.` and `Naciśnij ^3A^7.`,
  which have color codes.

### For the owner to decide

README.md names or allows most of these. I saw each one, and each could put a wrong line in a game.

- **Pictures that she hasn't listed.** `Naciśnij <sprite=12>.`, `Naciśnij <ButtonA>.` and
  `Naciśnij Ⓐ` are Unchanged. One that the page refuses, such as `\I[12]`, can't be listed at all.
- **A picture in her own wording.** She rewords `Naciśnij przycisk A.` as `Naciśnij <sprite=1>.`, which
  is spacja's picture, and then moves that picture to klawisz Enter. The line is still Approved.
- **A tag that has a listed picture in it is no longer protected.** With `{PAD}` listed for A and
  `{KEY}` for spacja, `[hint icon={PAD} button=RT]` is ready as `[hint icon={KEY} button=LPM]`.
- **Quotes in a new picture.** In a table of tabs with no quotes, the cell is exported as
  `"Naciśnij <sprite name=""key_space"">."`. That suits a spreadsheet, but not a game that just splits
  at tabs. If any other cell has a stray quote, it's written as typed.
- **Other columns.** A picture or a symbol there is exported as it was, with no warning. That includes
  the rest of `TUT_2,Aby zrobić unik, naciśnij B.`, where the first row also has an unquoted comma.
- **Skipped rows.** `[Naciśnij przycisk A]` on a row of its own is exported as it was.
- **Quoted identifiers.** `"MENU_1" = "Naciśnij przycisk A.";` doesn't start with MENU_, so on PC it
  gets Jump's spacja, and not Confirm's Enter.
- **A phrase can free a real button.** With the phrase "A", `A – Dalej` keeps its old button. With "X",
  `X przeładowuje, a przyciskiem Y otwierasz.` is no longer a Shared button on PC.
- **Two new controls with one symbol** aren't a shared button: `[Shift] Skok [Shift] Unik` is ready.
- **Unlisted words for a control.** `Steruj joystickiem.`, `Naciśnij przycisk x.` and `{hint:[A]} Skok`
  are Unchanged. From PC, so are `Zatwierdź Enterem.` and `Biegnij z wciśniętym Shiftem.`
- **Unlisted verbs and forms.** `Odchyl mysz.`, `Wychylcie mysz.` and `Przyciśnij klawisze WASD.` are
  ready on PC. So is `Biegnij wciśnięciem klawiszy WASD.`, where the old line pressed a stick.
- **Agreement that's further off.** `Lewy drążek jest zablokowana.`, `Naciśnij spację, który świeci.`
  and `Wychyl prawy drążek i nie puszczaj jej.` are ready.
- **An approval outlasts a change of a verb that stands apart.** `Porusz w górę myszą.` is still
  Approved once mysz has another verb.
- **Prose that's taken for a tag can't be reworded.** `Gdy zdrowie <50%, naciśnij przycisk A -> leczenie`
  needs a look, but her wording has to keep all from `<` to `>`. Short of editing the table, she can
  only approve the old button.

## 2027-01-08, at eb5789e

The code is the same as in the review above, so its bugs are still open, and I don't repeat them. I
tried the page in Chromium, and looked where that review didn't: line breaks and markup in and round
a name, rows that have lost their identifier, repeated rows, opened files with other line ends and
encodings, suggested forms and lead-ins, and new games from PlayStation and PC. I found seven bugs.

These went right: negation, verbal nouns, ICU choices, the quotes and spaces round a ported cell, Undo
and Redo of typing, an empty table, **Next waiting** during a search, and double clicks. So did pasting
over 10,000 CRLF rows, and saving, opening and exporting a copy of a 6 MB project that didn't fit in
storage. Each of those took under two seconds, and nothing panicked.

### Bugs, worst first

Each gives a wrong table that can be downloaded, with no warning. They use the sample game, and a line
with no identifier here was pasted after `TUT_1=`. Each `\n` is typed as two characters.

**7. A prompt that's read as an identifier is exported with its old button.** List
`<sprite name="xbox_a">` for the old przycisk A, and any picture for PC's spacja. Paste this:

```
TUT_1=Sterowanie:
<sprite name="xbox_a"> Skok
```

- Right: the table is refused, as it is with `[A] Skok` on the second row. Or else she's warned. The
  ticket says that no line is ready with the wrong one of her listed pictures.
- Seen: the second row is Unchanged, with the identifier `<sprite name`, and all three downloads have
  the Xbox picture. It needs no stray quote, unlike bug 1, and no picture either. The second row may be
  `[A] <color=red>Skok</color>`, or in a CSV `Naciśnij przycisk A, aby skoczyć.` A whole sheet whose
  columns are `pl` and then `id` is also exported as it was.

**8. Two rows with one identifier and one text can't be answered apart.** Under Actions, clear Confirm's
"ID starts with", so that A may be Jump or Confirm. Paste this, and on PC choose "klawisz Enter" for the
first line:

```
[menu]
hint=Naciśnij przycisk A.
[gra]
hint=Naciśnij przycisk A.
```

- Right: the second line still waits, and she can give it "spację". Or else the page says that the rows
  are linked. Sections are allowed, and it's usual for two of them to have the same key.
- Seen: both are Rewritten with "klawisz Enter". Changing the second to "spację" changes the first too.
  Rewording one such row also rewords and approves the other, though README.md says that only a line's
  own approval counts.

**9. A line break hides a pressed stick.** Paste `Wciśnij\nlewą gałkę, aby biec.` A real break in a
quoted cell does the same.

- Right: it needs a look on every platform, as it does with a space or `<br>`. The stick is the verb's
  object, and a break that fits a text box isn't among the misses that README.md lists.
- Seen: it's ready as `Wciśnij\nklawisze WASD, aby biec.` on PC. A break hides an adjective and a pronoun
  too: PlayStation gets `Znajdź czerwony\nkółko.`, and PC gets `Naciśnij spację i przytrzymaj\ngo.`

**10. "Przycisk Widok" is missed when something parts its two words.** Paste
`Naciśnij przycisk\nWidok, aby otworzyć mapę.`, `NACIŚNIJ PRZYCISK <b>WIDOK</b>` or
`NACIŚNIJ PRZYCISK&nbsp;WIDOK`.

- Right: each waits, as `Naciśnij przycisk <b>Widok</b>.` does. README.md says that half a name waits
  where a placeholder stands for its space.
- Seen: each is Unchanged on all three platforms, none of which has that button. So are
  `NACIŚNIJ PRZYCISK\u00a0MENU`, `Naciśnij przycisk “Widok”.` and `Naciśnij przycisk 'Widok'.`

**11. Of two controls that share a noun, only one is ported.** Paste `Naciśnij lewy lub <b>prawy spust</b>.`
or `Przytrzymaj lewy + prawy spust.`

- Right: each needs a look for half a name, as `Naciśnij lewy lub prawy spust.` does.
- Seen: they're Rewritten, as `Naciśnij lewy lub <b>lewy przycisk myszy</b>.` on PC and
  `Przytrzymaj lewy + przycisk R2.` on PlayStation. Likewise PC gets `Steruj klawiszami WASD, a celuj prawą.`
  from `Steruj lewą gałką, a celuj prawą.`, and `Naciśnij klawisz M lub Menu.` from
  `Naciśnij przycisk Widok lub Menu.`

**12. The file name in an unlisted picture is rewritten.** With no pictures listed, paste
`Naciśnij [img]res://pad/RT.png[/img], aby strzelić.` or `Naciśnij [img]A.png[/img], aby skoczyć.`

- Right: the picture stays as it is, or the line waits. README.md gives `[img]a.png[/img]` as a kind of
  picture, and says that an unlisted one "is a placeholder. It stays as it is".
- Seen: they're Rewritten, with `res://pad/LPM.png` on PC and `[img]✕.png[/img]` on PlayStation. She never
  named those files. The ticket also says that an unlisted picture "is treated as it is now", so the
  owner may prefer to correct README.md.

**13. A file whose rows end in a lone CR has its identifiers rewritten.** Open a file with the rows
`TUT_1=Witaj`, `MENU_1=Naciśnij przycisk A.` and `HUD.RT=Strzał`, each ended by a CR alone.

- Right: it's three lines, as the field shows, and MENU_1 gets Confirm's Enter. Or else it's refused.
  SPEC.md says that identifiers survive exactly.
- Seen: it's one line, and PC's download has `MENU_1=Naciśnij spację.` and `HUD.LPM=Strzał`. A CSV with
  those line ends is refused for "a quote that's out of place", though it has no quote.

### For the owner to decide

I saw each of these, and each could put a wrong line in a game.

- **The page may propose the wrong case for a lead-in.** In a game from PC, she chooses "przycisku B" on
  Switch for `Trzymaj kciuk na spacji.`, which is genitive or locative. The page offers "na" as genitive.
  If she agrees, another line is ready on PlayStation as `Oprzyj kciuk na krzyżyka.`
- **Choosing a case also fixes the action.** She chooses the genitive for `Użyj przycisku B.`, and later
  gives B a second action in those lines. Other lines with B then ask which, but this one doesn't.
- **A rewording may outlast a renamed control.** She rewords a line whose new picture is missing as
  `Naciśnij klawisz E.`, and then renames that control "klawisz F". The line is still exported with E.
- **An ordinary word that's a control's name is replaced with no question.** From PlayStation,
  `Biegasz w kółko.` is ready as `Biegasz w klawisz Shift.` From PC, `Nazwa nie może kończyć się spacją.`
  ends in "krzyżykiem".
- **A click of the mouse becomes the stick that replaces it.** From PC, `Kliknij myszą, aby strzelić.` is
  ready as `Kliknij prawym drążkiem, aby strzelić.` `Kliknij lewym przyciskiem, aby strzelić.` is Unchanged.
- **An unlisted button isn't caught in brackets, in capitals or after another button.** `[L3] Sprint` and
  `NACIŚNIJ START` are Unchanged, and `Naciśnij RT + L3.` is ready as `Naciśnij LPM + L3.` From
  PlayStation, `[X] Skok` and `Naciśnij ×.` are Unchanged.
- **Polish letters that are written as codes hide a name or a verb,** as in a Java .properties file.
  `Wychyl praw\u0105 ga\u0142k\u0119.` is Unchanged, and `Wci\u015bnij LS.` is ready with WASD.
- **A suggested symbol is only the name's last word.** With "klawisz Caps Lock" for Jump, `[A] Skok` is
  ready as `[Lock] Skok`, unless she notices that under Words.
- **A row of headings that the page doesn't know.** Under `Key,Id,English (en),Polish (pl)` it ports the
  column Id. If the Polish has only symbols, as in `Naciśnij [A]`, nothing warns her.
