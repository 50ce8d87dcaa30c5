import unicode

// A field that saves its text, trimmed, on Enter or when it's left. It then shows what was saved,
// which may not be what was typed.
pub view TextCell(text: Str, on.save: Text, ...input) {
  var typed: Text? = none

  <input
    class="text-cell"
    spellcheck="false"
    value={@typed else text}
    on.input={@typed = value}
    on.change={
      on.save(unicode.trim(value))
      @typed = none
    }
    on.blur={@typed = none}
    ...
  />
}
