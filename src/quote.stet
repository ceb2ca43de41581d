// Writes patterns and expressions in the input's notation, for messages.
import ./notation { applied, as_argument }
import ./program { Call, Expression, Pattern, Program }
import ./schema { Schema }

pub fn pattern(schema: Schema, quoted: Pattern) -> Text {
  match quoted {
    :wildcard => "_"
    :variable(variable) => variable.name
    :node(constructor, fields) => with_patterns(schema, constructor.name, fields)
  }
}

pub fn with_patterns(schema: Schema, head: Str, patterns: [Pattern]) -> Text {
  applied(head, patterns.map(each => as_argument(pattern(schema, each))))
}

pub fn expression(program: Program, quoted: Expression) -> Text {
  match quoted {
    :variable(variable) => variable.name
    :numeral(numeral) => "{numeral.count}"
    :node(id, fields) => with_arguments(program, program.schema.constructors[id].name, fields)
    :call(inner) => call(program, inner)
  }
}

pub fn call(program: Program, quoted: Call) -> Text {
  with_arguments(program, quoted.callee.name, quoted.arguments)
}

fn with_arguments(program: Program, head: Str, arguments: [Expression]) -> Text {
  applied(head, arguments.map(each => as_argument(expression(program, each))))
}
