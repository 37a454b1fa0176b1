import ./fixtures { small_menu }

test "a set meal with no dishes is flagged, in the editions that print it" {
  var menu = small_menu()
  menu.courses[1].blocks[2].kind = :set_meal([])
  findings = proofread(menu)
  expect findings == [Finding { block: 23, problem: :no_dishes }]
  expect Edition.all.map(edition => findings_in(findings, menu, edition).size) == [1, 0, 0]
}
