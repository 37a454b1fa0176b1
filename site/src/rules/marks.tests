import ./fixtures { small_menu }
import ./pasting { Pasting }

test "a pasted V isn't taken for new letters" {
  var menu = small_menu()
  expect save_mark(edit menu, none, "V\u{200b}", "Veal") fails Refusal.taken(_)
}

test "a mark is refused if it looks blank, or like another" (pasting: Pasting) {
  var menu = small_menu()
  expect save_mark(edit menu, none, pasting.of(""), "Fresh") fails Refusal.no_code
  expect save_mark(edit menu, none, "F", pasting.of(" ")) fails Refusal.no_meaning
  expect save_mark(edit menu, none, pasting.of("gf"), "Grass fed") fails Refusal.taken(_)
  _ = save_mark(edit menu, none, pasting.of("É"), "Épicé")
  expect save_mark(edit menu, none, "É", "Écologique") fails Refusal.taken(_)
}
