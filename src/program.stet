// A program whose names have been resolved and whose types have been checked.
import ./numerals { Numeral }
import ./schema { ConstructorId, Schema }
import ./source { Offset }
import ./types { Type }

pub type FunctionId = index of Program.functions

// `position` counts the variables of an equation's patterns, from the left.
pub data Variable { name: Text, position: Size }

// A pattern's fields and a call's arguments are shared, so that holding one doesn't copy its tree.
pub type Pattern = wildcard | variable(Variable) | node(ConstructorId, Frozen<List<Pattern>>)

// The uses of a `let`'s name share its value, so an expression can be exponentially longer than the
// memory it takes. The number tells one equation's values apart.
pub type Expression =
  | variable(Variable)
  | numeral(Numeral)
  | node(ConstructorId, List<Expression>)
  | call(Call)
  | named(number: Size, Frozen<Expression>)

// `instance` has one of its equation's unknowns for each of the callee's type variables.
pub data Call {
  callee: FunctionId,
  instance: List<Type>,
  arguments: Frozen<List<Expression>>,
  at: Offset,
}

// `inferred` has the type of each unknown. A variable in it that isn't the function's is open.
pub data Equation { patterns: List<Pattern>, body: Expression, inferred: List<Type>, at: Offset }
pub data Example { expression: Expression, at: Offset }

pub data Function {
  name: Text,
  variables: List<Text> = [],  // the type variables, in order of first appearance
  parameters: List<Type>,
  result: Type,
  equations: List<Equation> = [],
  at: Offset,
}

pub data Program { schema: Schema, functions: List<Function> = [], examples: List<Example> = [] }

// The expression itself, or the value that it's a name for.
pub fn Expression.unnamed(self) -> read Expression {
  if self is :named(_, value) { value.unnamed() } else { self }
}

// Whether a call is written anywhere in an expression, even among the arguments of another.
pub spec fn Expression.has_call(self, wanted: Call) -> Bool {
  match self {
    :variable(_) | :numeral(_) => false
    :node(_, fields) => any field in fields { field.has_call(wanted) }
    :call(call) => call == wanted or any argument in call.arguments { argument.has_call(wanted) }
    :named(_, value) => value.has_call(wanted)
  }
}

// Lists the calls from the left. Those in a name's value are listed once, at its first use.
pub fn Expression.calls(self) -> List<read Call> {
  claim every call: Call { result.has(call) == @has_call(call) }

  var found = List<read Call>(), listed = Set<Size>()
  @add_calls(edit found, edit listed)
  found
}

// `listed` has the numbers of the values whose calls are all in `found`.
fn Expression.add_calls(self, edit found: List<read Call>, edit listed: Set<Size>) {
  from self

  claim every call: Call {
    found.has(call) == ((old found).has(call) or @has_call(call))
  }

  match self {
    :variable(_) | :numeral(_) => {}
    :node(_, fields) => for field in fields { field.add_calls(edit found, edit listed) }
    :call(call) => {
      found.push(call)
      for argument in call.arguments { argument.add_calls(edit found, edit listed) }
    }
    :named(number, value) => if not listed.has(number) {
      value.add_calls(edit found, edit listed)
      listed.add(number)
    }
  }
}
