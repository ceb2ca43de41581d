// Counts the bytes that a right side is sure to print as, before its group has a plan. size.stet
// says how this count differs from the others.
import ./parts { repeated_fields }
import ./program { Equation, Expression, Pattern, Program }
import ./size
import ./source { Offset }

// `recursive` has the offsets of the group's recursive calls. Past the limit, the count is only
// known to be over.
pub fn of_right_side(program: Program, equation: Equation, recursive: Set<Offset>) -> Size {
  var sizes = Map<Size, Size>()
  least_bytes(program, equation.body, equation.patterns, recursive, edit sizes)
}

// The fewest bytes that an expression prints as, with the space before it, whichever argument
// shrinks. `sizes` has the names' values that have been counted so far.
fn least_bytes(
  program: Program,
  expression: Expression,
  patterns: [Pattern],
  recursive: Set<Offset>,
  edit sizes: Map<Size, Size>,
) -> Size {
  (head, arguments) = match expression {
    :variable(_) | :numeral(_) => return " x".size
    :named(number, value) => {
      if sizes.get(number) is some(counted) { return counted }
      counted = least_bytes(program, value, patterns, recursive, edit sizes)
      sizes[number] = min(counted, size.max_bytes + 1)
      return sizes[number]
    }
    :node(constructor, fields) => (program.schema.constructors[constructor].name.size, fields[..])
    :call(call) if not recursive.has(call.at) => (call.callee.name.size, call.arguments.value[..])
    :call(call) => {
      // The argument that shrinks isn't printed, and it could be any direct part.
      return " rec_x".size + call.arguments.sum(each => {
        is_part = patterns.any(whole => not repeated_fields(whole, each).is_empty())
        if is_part { 0 } else { least_bytes(program, each, patterns, recursive, edit sizes) }
      })
    }
  }

  rest = arguments.sum(each => least_bytes(program, each, patterns, recursive, edit sizes))
  head + rest + if arguments.is_empty() { " ".size } else { " ()".size }
}
