import ./fonts { Font }
import ./paragraph { paragraph }
import ./words { words }

// Every letter is 6 points wide, and a line is 13 high.
fn drawn_at(width: F64, text: Str, hang: F64 = 0.0) -> Drawing {
  paragraph(words(text, :name, Font { face: :mono, size: 10.0 }), width, hang: hang)
}

fn heights(drawing: Drawing) -> (Int, Int) { (drawing.height, counted_height(drawing)) }

test "text whose words all fit their lines counts as it's drawn" {
  expect heights(drawn_at(48.0, "leek and potato soup")) == (39, 39)
}

test "a line that's saved by a hyphen or by an indent giving way is still counted" {
  expect heights(drawn_at(48.0, "a pan-fried")) == (26, 39)
  expect heights(drawn_at(48.0, "soup or chowder", hang: 12.0)) == (26, 39)
}

test "text that's given the whole column counts as it would have beside the prices" {
  text = "a bouillabaisse"
  expect heights(widened(drawn_at(96.0, text), drawn_at(48.0, text))) == (13, 39)
}
