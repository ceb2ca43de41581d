// Pieces of the output's notation that several printers share.
import ./families { Family, Position }
import ./schema { Schema }
import ./types { Type }

pub fn fold_name(schema: Schema, family: Family, position: Position) -> Text {
  name_in_family(schema, family, position, "fold")
}

// What belongs to an inner type is numbered, and named after its family's first type.
pub fn name_in_family(schema: Schema, family: Family, position: Position, word: Str) -> Text {
  if family.declared.get(position) is some(id) { return "{id.name}.{word}" }
  "{family.declared[0].name}.{word}_{position - family.declared.size + 1}"
}

pub fn type_binder(name: Str) -> Text { "({name} : Type)" }

// Writes a function's type, given those of its arguments and then of its result.
pub fn function_type(schema: Schema, names: [Text], parts: [Type]) -> Text {
  arrows = parts.map(part => part.written(schema, names)).join(" -> ")
  var variables = Set<Size>()
  for part in parts { part.add_variables(edit variables) }
  if variables.is_empty() { return arrows }
  "forall {variables.map(number => type_binder(names[number])).join(" ")}, {arrows}"
}

// Writes `head a b`. The arguments have their parentheses already.
pub fn applied(head: Str, arguments: [Text]) -> Text {
  if arguments.is_empty() { head } else { "{head} {arguments.join(" ")}" }
}

// Adds the parentheses that anything longer than one word needs, in order to be an argument.
pub fn as_argument(text: Str) -> Text {
  if text.has(' ') { "({text})" } else { text }
}

pub fn indented(text: Str) -> Text { "  " + text.replace("\n", "\n  ") }

// Adds primes to a name until it's free.
pub fn fresh(wanted: Str, is_taken: fn(Str) -> Bool) -> Text {
  var name = "{wanted}"
  while is_taken(name) { name.push('\'') }
  name
}

expect applied("f", []) == "f"
expect applied("f", [as_argument("x"), as_argument("g y")]) == "f x (g y)"
expect indented("a\n  b") == "  a\n    b"
expect fresh("n", name => name is "n" | "n'") == "n''"
