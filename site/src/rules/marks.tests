import ./fixtures { small_menu }

test "a pasted V isn't taken for new letters" {
  var menu = small_menu()
  expect save_mark(edit menu, none, "V\u{200b}", "Veal") fails Refusal.taken(_)
}
