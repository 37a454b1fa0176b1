import ./fixtures { small_menu }
import ./pasting { Pasting }

test "a pasted V isn't taken for new letters" {
  var menu = small_menu()
  expect save_mark(edit menu, none, "V\u{200b}", "Veal", :promise) fails Refusal.taken(_)
}

test "a mark is refused if it looks blank, or like another" (pasting: Pasting) {
  var menu = small_menu()
  expect save_mark(edit menu, none, pasting.of(""), "Fresh", :promise) fails Refusal.no_code
  expect save_mark(edit menu, none, "F", pasting.of(" "), :promise) fails Refusal.no_meaning
  expect save_mark(edit menu, none, pasting.of("gf"), "Grass fed", :promise) fails Refusal.taken(_)
  _ = save_mark(edit menu, none, pasting.of("É"), "Épicé", :promise)
  expect save_mark(edit menu, none, "É", "Écologique", :promise) fails Refusal.taken(_)
}
