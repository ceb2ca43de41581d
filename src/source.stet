// Messages about a place in the input.

// A byte offset into the input.
pub type Offset = Size

pub data Problem { at: Offset, message: Text }

pub fn problem(at: Offset, message: Str) -> Problem { Problem { at, message } }

pub fn check_arity(name: Str, at: Offset, wanted: Size, given: Size) {
  if wanted != given {
    fail problem(at, "`{name}` takes {wanted.with_noun("argument", "arguments")}, but has {given}")
  }
}
