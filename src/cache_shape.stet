// The shape of a cache, which the analyzer, the replay and the claims all speak of.
import ./image { Length }
import ./isa { Address }

// A direct-mapped cache. Line n is the words from `n * line_words`, and can only be in one slot.
pub data Shape { slots: Length, line_words: Length }

pub fn Shape.line_of(self, address: Address) -> Size { address / @line_words }
pub fn Shape.slot_of(self, line: Size) -> Size { line % @slots }
pub fn Shape.words(self) -> Size { @slots * @line_words }
