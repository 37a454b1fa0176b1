import ./fixtures { small_menu }

test "a set meal with no dishes is flagged, in the editions that print it" {
  var menu = small_menu()
  menu.courses[1].blocks[2].kind = :set_meal([])
  findings = proofread(menu)
  expect findings == [Finding { block: 23, problem: :no_dishes }]
  expect Edition.all.map(edition => findings_in(findings, menu, edition).size) == [1, 0, 0]
}

test "a set meal that's left out keeps its other flags, which count wherever it's ticked" {
  var menu = small_menu()
  (menu.courses[1].blocks[2].editions, menu.courses[1].blocks[2].prices) = (Set.of(Edition.all), [])
  findings = proofread(menu)
  expect findings.map(finding => finding.problem) == [
    :missing_dish(Flag { dish: 12, reason: :left_out([:dinner, :takeout]) }),
    :missing_dish(Flag { dish: 13, reason: :left_out([:takeout]) }),
    :left_out([:takeout]),
    :no_price,
  ]
  expect Edition.all.map(edition => findings_in(findings, menu, edition).size) == [1, 2, 4]
}
