// Some rows that lie together, from `first` up to `end`, which isn't one of them.
pub data Span { first: Int, end: Int }

pub const no_rows = Span { first: 0, end: 0 }

pub fn Span.has(self, row: Int) -> Bool { @first <= row < @end }

pub fn Span.size(self) -> Int { @end - @first }
