import ../grammar { Form }
import ../helpers { Target, pictured, sprite }

test "a new control's picture in an old line waits on every platform, and she may replace it" {
  var line = pictured(`Naciśnij <sprite name="ps_cross">.`)
  expect line.doubted_on() == Target.all
  expect line.to(:pc).doubts == [Doubt.new_picture(sprite("ps_cross"))]
  line.approve(:pc, `Naciśnij <sprite name="key_space">.`)
  expect line.status(:pc) == :approved
}

test "a picture that a placeholder has taken stays as it is, and waits" {
  (picture, text) = each(
    ("<sprite=12>", `{hint:<sprite=12>} Cel`),
    ("[pad]", "<icon=[pad]> Cel"),
    (`\uE001`, `${\uE001} Cel`),
    ("&#xE001;", "Cel %(&#xE001;)s"),
  )
  var line = pictured(text)
  (platform, symbol) = each((none, "LT"), (some(Target.pc), "Q"))
  line.list(platform, symbol, picture)
  expect line.doubted_on() == Target.all
  expect line.to(:pc).doubts == [Doubt.buried_picture(picture)]
    and line.to(:pc).draft.join("") == text
}

test "a name or a symbol that's spelled like a listed picture waits" {
  (text, form, spelling, picture) = each(
    ("Skacz przyciskiem A", Form.instrumental, "<key>", "<key>"),
    ("[A] Skok", Form.symbol, "<key>", "<key>"),
    ("[A] Skok", Form.symbol, "F", "[F]"),
  )
  var line = pictured(text)
  line.list(Target.pc, "Q", picture)
  line.setup.targets[0].controls[0].set_form(form, spelling)
  expect line.to(:pc).doubts == [Doubt.misread_picture] and line.to(:pc).final is none
}

test "a new picture that would run into the text after it waits" {
  var line = pictured(`<sprite name="xbox_a"><i=2>`)
  line.list(Target.pc, "Spacja", "<key>")
  line.list(Target.pc, "Q", "<key><i=2>")
  expect line.to(:pc).doubts == [Doubt.misread_picture] and line.to(:pc).final is none
}
