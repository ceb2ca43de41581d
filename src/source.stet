// Messages about a place in the input.

// A byte offset into the input.
pub type Offset = Size

pub data Problem { at: Offset, message: Text }

pub fn problem(at: Offset, message: Str) -> Problem { Problem { at, message } }
