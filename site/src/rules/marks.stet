// The owner's dietary marks. A guest with an allergy relies on each code having just one meaning.
import unicode
import ./editing { take_id }
import ./menu { Mark, MarkKind, Menu, as_seen, is_blank }

pub type Refusal = no_code | no_meaning | taken(by: Mark)

fn key_of(code: Str) -> Text { unicode.name_key(as_seen(code)) }

spec fn have_own_codes(marks: [Mark]) -> Bool {
  every one in marks {
    every other in marks { one.id == other.id or key_of(one.code) != key_of(other.code) }
  }
}

// Changes the mark that has this id, or else adds a new one. Returns the mark's id.
pub fn save_mark(edit menu: Menu, id: Int?, code: Str, meaning: Str, kind: MarkKind) -> Int {
  claim if have_own_codes(old menu.marks) { have_own_codes(menu.marks) }
  claim if fails {
    identical(menu, old menu)
  } else {
    menu.marks.has(Mark {
      id: result,
      code: unicode.trim(code),
      meaning: unicode.trim(meaning),
      kind,
    })
  }

  // It's refused only if a part is blank, or another mark has its letters.
  claim fails
    == (is_blank(code)
      or is_blank(meaning)
      or (old menu.marks).any(it => it.id != id and key_of(it.code) == key_of(unicode.trim(code))))

  // No other mark changes, and a new one takes the next id.
  claim if succeeds {
    identical(
      menu.marks.filter(it => it.id != result),
      (old menu.marks).filter(it => it.id != result),
    )
      and if (old menu.marks).any(it => it.id == id) {
        result == id
      } else {
        result == old menu.next_id and menu.next_id == result + 1
      }
  }

  claim identical(menu, Menu { ..old menu, marks: menu.marks, next_id: menu.next_id })

  letters = unicode.trim(code)
  if is_blank(code) { fail Refusal.no_code }
  if is_blank(meaning) { fail Refusal.no_meaning }
  if menu.marks.first_where(it => it.id != id and key_of(it.code) == key_of(letters))
      is some(other) {
    fail Refusal.taken(other)
  }

  found = menu.marks.find_where(it => it.id == id)
  mark_id = if found is some(at) { menu.marks[at].id } else { take_id(edit menu) }
  mark = Mark { id: mark_id, code: letters, meaning: unicode.trim(meaning), kind }
  if found is some(at) { menu.marks[at] = mark } else { menu.marks.push(mark) }
  mark_id
}

// Blocks keep the id, which prints nothing and is never used again.
pub fn delete_mark(edit menu: Menu, id: Int) {
  claim every mark: Mark {
    menu.marks.has(mark) == ((old menu.marks).has(mark) and mark.id != id)
  }

  menu.marks.retain(mark => mark.id != id)
}

// This counts unseen characters, unlike `save_mark`, so that a menu which already has some opens.
pub fn are_unambiguous(marks: [Mark]) -> Bool {
  marks.all(mark => unicode.trim(mark.code) != "" and unicode.trim(mark.meaning) != "")
    and Set.of(marks.map(mark => unicode.name_key(mark.code))).size == marks.size
}

test "no marks that can be entered are ambiguous" (entries: List<(Int?, Text, Text, MarkKind)>) {
  var menu = Menu { courses: [], next_id: 0 }
  for (id, code, meaning, kind) in entries {
    _ = save_mark(edit menu, id, code, meaning, kind) catch _ { continue }
  }

  expect are_unambiguous(menu.marks)
}
