// How a menu looks, and each edition's paper and markup.

pub table Typeface | label: Str {
  classic          | "Classic"
  modern           | "Modern"
  typewriter       | "Typewriter"
}

pub table Ink | label: Str | color: Literal {
  claret      | "Claret"   | "#8c2635"
  rust        | "Rust"     | "#a44a17"
  olive       | "Olive"    | "#4d6020"
  teal        | "Teal"     | "#0f625f"
  navy        | "Navy"     | "#23406e"
  black       | "Black"    | "#211d1a"
}

// Sizes are in points.
pub table Paper | label: Str        | width: Int | height: Int | most_columns: ColumnCount {
  letter        | "US Letter"       | 612        | 792         | 3
  letter_wide   | "US Letter, wide" | 792        | 612         | 4
  half_letter   | "Half Letter"     | 396        | 612         | 2
  legal         | "US Legal"        | 612        | 1008        | 3
  a4            | "A4"              | 595        | 842         | 3
  a4_wide       | "A4, wide"        | 842        | 595         | 4
  a5            | "A5"              | 420        | 595         | 2
}

// The type's smallest and largest size, in percent. The composer picks one between them.
pub table TextSize | label: Str     | least: Int | most: Int {
  fit              | "Fit the page" | 85         | 130
  small            | "Small"        | 85         | 85
  medium           | "Medium"       | 100        | 100
  large            | "Large print"  | 160        | 160
}

pub type ColumnCount = Int where 1 <= it <= 4

// The percentage by which an edition raises its usual prices.
pub type Markup = Int where 0 <= it <= 100

// A price that's marked up is rounded up to a multiple of this.
pub table Step | label: Str | cents: Int {
  cent         | "0.01"     | 1
  nickel       | "0.05"     | 5
  quarter      | "0.25"     | 25
  half         | "0.50"     | 50
  whole        | "1.00"     | 100
}

// `hours` is a line under the edition's name, such as when it's served.
pub data Setup {
  hours: Text = "",
  paper: Paper = :letter,
  columns: ColumnCount = 2,
  text_size: TextSize = :fit,
  markup: Markup = 0,
  step: Step = :quarter,
}

// Narrow paper has fewer columns, but the choice is kept for when the paper changes back.
pub fn Setup.column_count(self) -> ColumnCount { min(@columns, @paper.most_columns) }
