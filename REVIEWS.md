# Reviews

## 2027-01-08, at ce84a3f

I tried the page in Chromium with the sample game's words, and with a new game from PC. That covered
pictures (swapped, shared, inside placeholders and refused), phrases, lines in capitals, other kinds
of markup, and each table layout, with a byte-order mark, comments, quotes and CRLF. I found six bugs.

These went right: swaps, shared buttons, unclear forms, lapsed approvals, two tabs, a reload, full
storage, and getting replaced work back by Undo or from a copy. So did 10,000 lines with pictures,
another table pasted over those, and one line with 400 mentions. None took more than seconds.

### Bugs, worst first

Each gives a wrong line that's ready to export, with no warning.

**1. A stray quote in one cell hides a prompt in another cell that has two lines.** Paste this, with
a tab for each `→`:

```
id→pl→note
TUT_1→Naciśnij <sprite name="xbox_a">.→skok
TUT_2→"Uwaga!
Naciśnij przycisk B."→unik
```

List that picture for the old przycisk A, and any picture for PC's spacja.

- Right: TUT_2 is `Uwaga!` and `Naciśnij klawisz Shift.` on PC, as it is when TUT_1 has `<sprite=12>`
  instead. Or else the table is refused. Pictures with quotes are the ticket's usual kind.
- Seen: there are three lines, and the third has the identifier `Naciśnij przycisk B."`. It's
  Unchanged, and PC's download still says "przycisk B". With `Karczma "Pod Dębem"` as the first text,
  and no pictures, all three platforms export that button.

**2. A picture can be refused with no reason shown.** Paste `TUT_1=Naciśnij <sprite=12>, aby skoczyć.`
Under Words, type `<sprite=12` as przycisk A's Picture, and click Review without pressing Enter. Or
type `\I[12]` for a line that has that, and click the next control, as one does when listing several.

- Right: the ticket says that the page "may refuse a picture that it can't use, and then says why".
- Seen: the picture isn't saved, and no message is on the page after the click, or on coming back to
  the control. The line is Unchanged, and keeps the Xbox picture. After Enter, the reason does show.

**3. In capitals, the word "I" is replaced by a button.** Start a game from PC, and add the control
"klawisz I". Give it an action that's trójkąt on PlayStation, and klawisz E one that's kwadrat. Paste
`QTE_1=NACIŚNIJ I PRZYTRZYMAJ KLAWISZ E`.

- Right: `NACIŚNIJ I PRZYTRZYMAJ KWADRAT`, or a question. It means "press and hold", and in lower
  case it's ported correctly.
- Seen: `NACIŚNIJ △ PRZYTRZYMAJ KWADRAT`, as Rewritten. Likewise, in the sample game,
  `NACIŚNIJ 2 X PRZYCISK B` ("twice") is exported for PC as `NACIŚNIJ 2 E KLAWISZ SHIFT`.

**4. An abbreviation's full stop lets a phrase free a button.** Add the phrase "A" for DLG_, and paste
`DLG_1=Skacz dowolnym przyciskiem, np. A.` and `DLG_2=Naciśnij np. A.`

- Right: both wait. The ticket and README.md say that a phrase doesn't apply anywhere in a sentence
  after "przycisk" or a listed verb. README.md excepts "np." only from the check of pronouns.
- Seen: both are Unchanged on all three platforms. "np." also hides a verb where there's no phrase:
  `Wychyl np. prawą gałkę.` is exported for PC as `Wychyl np. mysz.`, and `Wciśnij np. lewą gałkę.`
  as `Wciśnij np. klawisze WASD.` Both should need a look, as `Wychyl w górę prawą gałkę.` does.

**5. A listed picture is missed inside brackets or braces if a letter follows it.** List `\uE001` for
the old przycisk A, and `\uE101` for PC's spacja, each typed as six characters. Paste
`TUT_1=[\uE001Dalej]` and `TUT_2={hint:\uE001Dalej}`.

- Right: by README.md, the first is `[\uE101Dalej]` on PC, and the second needs a look. The ticket says
  that no line is ready with the wrong listed picture. `\uE001Dalej` and `[\uE001 Dalej]` are ported.
- Seen: both are Unchanged on all three platforms, and PC's download has the Xbox picture.

**6. A whole name isn't found between underscores.** Paste `TUT_1=Naciśnij _przycisk A_, aby skoczyć.`
or `TUT_2=Naciśnij __przycisk A__.`, which are Markdown's italics and bold.

- Right: `Naciśnij _spację_, aby skoczyć.` on PC, or a line that waits. It's a listed name after a
  listed verb, in no placeholder, and `**przycisk A**` is ported.
- Seen: both are Unchanged on all three platforms. So are `Naciśnij §eRT§r.` and `Naciśnij ^3A^7.`,
  which have color codes.

### For the owner to decide

README.md names or allows most of these. I saw each one, and each could put a wrong line in a game.

- **Pictures that she hasn't listed.** `Naciśnij <sprite=12>.`, `Naciśnij <ButtonA>.` and
  `Naciśnij Ⓐ` are Unchanged. One that the page refuses, such as `\I[12]`, can't be listed at all.
- **A picture in her own wording.** She rewords `Naciśnij przycisk A.` as `Naciśnij <sprite=1>.`, which
  is spacja's picture, and then moves that picture to klawisz Enter. The line is still Approved.
- **A tag that has a listed picture in it is no longer protected.** With `{PAD}` listed for A and
  `{KEY}` for spacja, `[hint icon={PAD} button=RT]` is ready as `[hint icon={KEY} button=LPM]`.
- **Quotes in a new picture.** In a table of tabs with no quotes, the cell is exported as
  `"Naciśnij <sprite name=""key_space"">."`. That suits a spreadsheet, but not a game that just splits
  at tabs. If any other cell has a stray quote, it's written as typed.
- **Other columns.** A picture or a symbol there is exported as it was, with no warning. That includes
  the rest of `TUT_2,Aby zrobić unik, naciśnij B.`, where the first row also has an unquoted comma.
- **Skipped rows.** `[Naciśnij przycisk A]` on a row of its own is exported as it was.
- **Quoted identifiers.** `"MENU_1" = "Naciśnij przycisk A.";` doesn't start with MENU_, so on PC it
  gets Jump's spacja, and not Confirm's Enter.
- **A phrase can free a real button.** With the phrase "A", `A – Dalej` keeps its old button. With "X",
  `X przeładowuje, a przyciskiem Y otwierasz.` is no longer a Shared button on PC.
- **Two new controls with one symbol** aren't a shared button: `[Shift] Skok [Shift] Unik` is ready.
- **Unlisted words for a control.** `Steruj joystickiem.`, `Naciśnij przycisk x.` and `{hint:[A]} Skok`
  are Unchanged. From PC, so are `Zatwierdź Enterem.` and `Biegnij z wciśniętym Shiftem.`
- **Unlisted verbs and forms.** `Odchyl mysz.`, `Wychylcie mysz.` and `Przyciśnij klawisze WASD.` are
  ready on PC. So is `Biegnij wciśnięciem klawiszy WASD.`, where the old line pressed a stick.
- **Agreement that's further off.** `Lewy drążek jest zablokowana.`, `Naciśnij spację, który świeci.`
  and `Wychyl prawy drążek i nie puszczaj jej.` are ready.
- **An approval outlasts a change of a verb that stands apart.** `Porusz w górę myszą.` is still
  Approved once mysz has another verb.
- **Prose that's taken for a tag can't be reworded.** `Gdy zdrowie <50%, naciśnij przycisk A -> leczenie`
  needs a look, but her wording has to keep all from `<` to `>`. Short of editing the table, she can
  only approve the old button.
