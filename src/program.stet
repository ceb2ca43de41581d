// A program whose names have been resolved and whose types have been checked.
import ./numerals { Numeral }
import ./schema { ConstructorId, Schema }
import ./source { Offset }
import ./types { Type }

pub type FunctionId = index of Program.functions

// `position` counts the variables of an equation's patterns, from the left.
pub data Variable { name: Text, position: Size }

// A pattern's fields and a call's arguments are shared, so that holding one doesn't copy its tree.
pub type Pattern = wildcard | variable(Variable) | node(ConstructorId, Frozen<List<Pattern>>)

// The uses of a `let`'s name share its value, so an expression can be exponentially longer than the
// memory it takes. The number tells one equation's values apart.
pub type Expression =
  | variable(Variable)
  | numeral(Numeral)
  | node(ConstructorId, List<Expression>)
  | call(Call)
  | named(number: Size, Frozen<Expression>)

// `instance` has one of its equation's unknowns for each of the callee's type variables.
pub data Call {
  callee: FunctionId,
  instance: List<Type>,
  arguments: Frozen<List<Expression>>,
  at: Offset,
}

// `inferred` has the type of each unknown. A variable in it that isn't the function's is open.
pub type Equation {
  pub readonly patterns: List<Pattern>,
  pub readonly body: Expression,
  pub readonly inferred: List<Type>,
  pub readonly at: Offset,
}
  claim @body.has_distinct_numbers()

pub fn Equation.new(
  take patterns: List<Pattern>,
  take body: Expression,
  take inferred: List<Type>,
  at: Offset,
) -> Equation {
  proved require body.has_distinct_numbers()

  Equation { patterns, body, inferred, at }
}

pub data Example { expression: Expression, at: Offset }

pub data Function {
  name: Text,
  variables: List<Text> = [],  // the type variables, in order of first appearance
  parameters: List<Type>,
  result: Type,
  equations: List<Equation> = [],
  at: Offset,
}

pub data Program { schema: Schema, functions: List<Function> = [], examples: List<Example> = [] }

// Whether each name in an expression is the one of these values that has its number.
pub spec fn Expression.draws_on(self, values: [Expression]) -> Bool {
  match self {
    :variable(_) | :numeral(_) => true
    :node(_, fields) => every field in fields { field.draws_on(values) }
    :call(call) => every argument in call.arguments { argument.draws_on(values) }
    :named(number, value) => values.get(number) == self and value.draws_on(values)
  }
}

// Whether no two values in an expression have the same number.
pub spec fn Expression.has_distinct_numbers(self) -> Bool {
  any values: [Expression] { @draws_on(values) }
}

// Whether a call is written anywhere in an expression, even among the arguments of another.
pub spec fn Expression.has_call(self, wanted: Call) -> Bool {
  match self {
    :variable(_) | :numeral(_) => false
    :node(_, fields) => any field in fields { field.has_call(wanted) }
    :call(call) => call == wanted or any argument in call.arguments { argument.has_call(wanted) }
    :named(_, value) => value.has_call(wanted)
  }
}

// Lists the calls from the left. Those in a name's value are listed once, at its first use.
pub fn Expression.calls(self) -> List<read Call> {
  claim if @has_distinct_numbers() {
    every call: Call { result.has(call) == @has_call(call) }
  }

  var found = List<read Call>(), listed = Set<Size>()
  @add_calls(edit found, edit listed)
  found
}

// Whether all the calls have been found in each value whose number is listed.
spec fn are_listed(values: [Expression], listed: Set<Size>, found: [read Call]) -> Bool {
  every number in listed {
    every call: Call {
      if values.get(number) is some(value) and value.has_call(call) { found.has(call) }
    }
  }
}

fn Expression.add_calls(self, edit found: List<read Call>, edit listed: Set<Size>) {
  from self

  claim every values: [Expression] {
    if @draws_on(values) and are_listed(values, old listed, old found) {
      are_listed(values, listed, found) and every call: Call {
        found.has(call) == ((old found).has(call) or @has_call(call))
      }
    }
  }

  match self {
    :variable(_) | :numeral(_) => {}
    :node(_, fields) => add_all_calls(fields, edit found, edit listed)
    :call(call) => {
      found.push(call)
      add_all_calls(call.arguments, edit found, edit listed)
    }
    :named(number, value) => if not listed.has(number) {
      value.add_calls(edit found, edit listed)
      listed.add(number)
    }
  }
}

fn add_all_calls(expressions: [Expression], edit found: List<read Call>, edit listed: Set<Size>) {
  from expressions

  claim every values: [Expression] {
    if (every each in expressions { each.draws_on(values) })
        and are_listed(values, old listed, old found) {
      are_listed(values, listed, found) and every call: Call {
        found.has(call)
          == ((old found).has(call) or any each in expressions { each.has_call(call) })
      }
    }
  }

  for expression in expressions { expression.add_calls(edit found, edit listed) }
}
