// Writes patterns and expressions in the input's notation, for messages. Each is added to one text
// as it's walked, since joining its parts' texts would copy a deep one at every level.
import ./program { Call, Expression, Pattern, Program }
import ./schema { Schema }

// Names can make an expression exponentially long, so past this point they aren't written out.
const max_bytes_before_name = 1000

pub fn pattern(schema: Schema, quoted: Pattern) -> Text {
  var text = ""
  add_pattern(edit text, schema, quoted)
  text
}

pub fn with_patterns(schema: Schema, head: Str, patterns: [Pattern]) -> Text {
  var text = ""
  add_with_patterns(edit text, schema, head, patterns)
  text
}

pub fn expression(program: Program, quoted: Expression) -> Text {
  var text = ""
  add_expression(edit text, program, quoted)
  text
}

pub fn call(program: Program, quoted: Call) -> Text { expression(program, :call(quoted)) }

fn add_pattern(edit text: Text, schema: Schema, quoted: Pattern) {
  match quoted {
    :wildcard => text.add("_")
    :variable(variable) => text.add(variable.name)
    :node(constructor, fields) => add_with_patterns(edit text, schema, constructor.name, fields)
  }
}

fn add_with_patterns(edit text: Text, schema: Schema, head: Str, patterns: [Pattern]) {
  text.add(head)
  for each in patterns {
    is_applied = each is :node(_, [_, ..])
    text.add(if is_applied { " (" } else { " " })
    add_pattern(edit text, schema, each)
    if is_applied { text.add(")") }
  }
}

fn add_expression(edit text: Text, program: Program, quoted: Expression) {
  match quoted {
    :variable(variable) => text.add(variable.name)
    :numeral(numeral) => text.add_int(numeral.count)
    :node(id, _) => text.add(program.schema.constructors[id].name)
    :call(inner) => text.add(inner.callee.name)
    :named(_, _) if text.size > max_bytes_before_name => return text.add("...")
    :named(_, value) => return add_expression(edit text, program, value)
  }

  for each in arguments_of(quoted) {
    is_applied = not arguments_of(each).is_empty()
    text.add(if is_applied { " (" } else { " " })
    add_expression(edit text, program, each)
    if is_applied { text.add(")") }
  }
}

fn arguments_of(quoted: Expression) -> [Expression] {
  match quoted {
    :variable(_) | :numeral(_) => []
    :node(_, fields) => fields
    :call(inner) => inner.arguments.value
    :named(_, value) => arguments_of(value)
  }
}
