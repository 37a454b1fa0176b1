import unicode
import ./fonts { Font }
import ./words { words }

// Every letter of this font is 6 points wide, and a line is 13 high.
const typewriter = Font { face: :mono, size: 10.0 }

fn lines_of(all: [Word], width: F64) -> List<Text> {
  paragraph(all, width).runs.map(run => run.text)
}

fn typed(text: Str) -> List<Word> { words(text, :name, typewriter) }

test "a line takes as many words as fit" {
  expect lines_of(typed(" leek  and\npotato soup"), 48.0) == ["leek and", "potato", "soup"]
  expect lines_of(typed("leek and potato soup"), 47.0) == ["leek", "and", "potato", "soup"]
  expect paragraph(typed("leek and potato soup"), 48.0).height == 39
  expect paragraph(typed("  "), 48.0).height == 0
}

test "a word that's too long for any line is cut" {
  expect lines_of(typed("a bouillabaisse pot"), 48.0) == ["a", "bouillab", "aisse", "pot"]
}

test "a tied word takes the one before it to the next line" {
  var all = typed("leek pie (V)")
  all[2].is_tied = true
  expect lines_of(all, 54.0) == ["leek", "pie (V)"]
}

test "a centered line has the same room on each side" {
  expect paragraph(typed("hot pie"), 100.0, alignment: :center).runs
      .map(run => (run.x, run.right()))
    == [(29.0, 71.0)]
}

test "later lines can be indented, which leaves them less room" {
  expect paragraph(typed("leek and pea soup pot"), 48.0, hang: 12.0).runs
      .map(run => (run.x, run.text))
    == [(0.0, "leek and"), (12.0, "pea"), (12.0, "soup"), (12.0, "pot")]
}

test "no letter is lost, and none runs past the edge" (text: Text, extra_width: u8) {
  width = 60.0 + F64(extra_width)
  runs = paragraph(typed(text), width, hang: each(0.0, 14.0)).runs
  expect runs.map(run => run.text.replace(" ", "")).join("") == unicode.words(text).join("")
  expect runs.all(run => run.right() <= width + 0.001)
}

fn cut_words(text: Str, width: F64) -> List<Text> {
  paragraph(typed(text), width).cut_words.map(it => it.word)
}

test "a word breaks after a hyphen only if it's too long for any line" {
  expect lines_of(typed("a stir-fry"), 48.0) == ["a", "stir-fry"]
  expect lines_of(typed("a pan-fried eel"), 48.0) == ["a pan-", "fried", "eel"]
  expect lines_of(typed("pot\u{2010}au\u{2010}feu"), 48.0) == ["pot\u{2010}au\u{2010}", "feu"]
  expect cut_words("pan-fried fish/chips pan\u{2011}fried", 48.0)
    == ["fish/chips", "pan\u{2011}fried"]
}

test "an indent gives way to a word that fits the whole width" {
  drawing = paragraph(typed("chowder or chowder"), 48.0, hang: 12.0)
  expect drawing.runs.map(run => (run.x, run.text))
    == [(0.0, "chowder"), (12.0, "or"), (6.0, "chowder")]
  expect drawing.cut_words == []
}

// These letters are 10 points wide.
test "a script that has no spaces wraps anywhere, and no word counts as cut" {
  expect lines_of(typed("a 新鮮なコーヒー、紅茶。"), 48.0)
    == ["a", "新鮮なコ", "ーヒー、", "紅茶。"]
  expect cut_words("新鮮なコーヒー、紅茶。 ต้มยำกุ้งน้ำข้นรสเผ็ดจัดจ้าน", 48.0) == []
}

test "a word stays whole among such letters, and Korean has words" {
  expect lines_of(typed("特製の品BBQ丼"), 48.0) == ["特製の品", "BBQ丼"]
  expect cut_words("丼bouillabaisse 김치볶음밥", 48.0) == ["丼bouillabaisse", "김치볶음밥"]
}
