// Text and lines at fixed places, which is all that the page needs to draw a menu.
import ./fonts { Font }

// What a piece of text is, which decides its font and its color.
pub type Role =
  | title
  | tagline
  | edition
  | course
  | continued
  | size
  | name
  | price
  | description
  | included
  | joiner
  | mark
  | legend
  | footer

// Text on one line. `x` is its left end, and `y` its baseline.
pub data Run { role: Role, text: Text, font: Font, x: F64, y: F64, width: F64 }

pub type Stroke = rule | leader

// A level line.
pub data Line { stroke: Stroke, from: F64, to: F64, y: F64 }

// A word, as it was typed, that was too wide for any line and had to be cut.
pub data CutWord { word: Text, role: Role }

pub data Drawing {
  runs: List<Run> = [],
  lines: List<Line> = [],
  cut_words: List<CutWord> = [],
  height: Int = 0,
  // Height that only counts in choosing the size of the type, as allowance.stet explains.
  allowance: Int = 0,
  is_shaded: Bool = false,
}

// A byte of text, and the kind of text that it's in.
pub type Letter = (Role, u8)

// A line may end inside a long word, so claims compare text without its spaces.
pub spec fn letters(text: [u8], role: Role) -> [Letter] {
  text.filter(byte => byte != ' ').map(byte => (role, byte))
}

pub spec fn drawn(runs: [Run]) -> [Letter] { runs.flat_map(run => letters(run.text, run.role)) }

pub fn Run.right(self) -> F64 { @x + @width }

pub fn Drawing.add_space(edit self, height: Int) { @height += height }

// Puts another drawing under this one.
pub fn Drawing.add(edit self, other: Drawing, indent: F64 = 0.0) {
  claim drawn(@runs) == drawn(old @runs) + drawn(other.runs)

  top = F64(@height)
  for run in other.runs { @runs.push(Run { ..run, x: run.x + indent, y: run.y + top }) }

  for line in other.lines {
    @lines.push(Line { ..line, from: line.from + indent, to: line.to + indent, y: line.y + top })
  }

  @cut_words.extend(other.cut_words)
  @height += other.height
  @allowance += other.allowance
}

pub fn Drawing.add_rule(edit self, width: F64) {
  @lines.push(Line { stroke: :rule, from: 0.0, to: width, y: F64(@height) })
}

pub fn Drawing.above(self, other: Drawing) -> Drawing {
  var both = copy self
  both.add(other)
  both
}
