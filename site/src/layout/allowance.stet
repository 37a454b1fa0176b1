// The extra height that "Fit the page" counts for text with a long word. It's never drawn.
//
// A word that outgrows its line can make its text shorter, by taking the room of an indent or of
// the prices, or by starting on the line before and breaking at its hyphen. Larger type mustn't fit
// for that reason alone, or a page on which every word fits its line would be enlarged until one
// doesn't. So text is allowed at least the height that it would need without those savings.
import ./drawing { Drawing }
import ./lines { set_line, wrap }
import ./long_words { split_anywhere }
import ./words { Word }

pub fn counted_height(drawing: Drawing) -> Int { drawing.height + drawing.allowance }

// The drawing is of these words. It counts as no shorter than they'd be if each long one just began
// a line, and filled it and the next ones letter by letter.
pub fn allow_for_long_words(edit drawing: Drawing, all: [Word], width: F64, hang: F64) {
  fragments = all.flat_map(word => split_anywhere(word, width - hang))
  height = wrap(fragments, width, width - hang).sum(line => set_line(line).height)
  drawing.allowance = max(0, height - drawing.height)
}

// Text that was given the whole column still counts as it would have beside the prices.
pub fn widened(take in_column: Drawing, beside_prices: Drawing) -> Drawing {
  in_column.allowance = max(0, counted_height(beside_prices) - in_column.height)
  in_column
}
