// A program whose names have been resolved and whose types have been checked.
import ./numerals { Numeral }
import ./schema { ConstructorId, Schema, TypeId }
import ./source { Offset }

pub type FunctionId = index of Program.functions

// `position` counts the variables of an equation's patterns, from the left.
pub data Variable { name: Text, position: Size }

pub type Pattern = wildcard | variable(Variable) | node(ConstructorId, List<Pattern>)

pub type Expression =
  | variable(Variable)
  | numeral(Numeral)
  | node(ConstructorId, List<Expression>)
  | call(Call)

pub data Call { callee: FunctionId, arguments: List<Expression>, at: Offset }
pub data Equation { patterns: List<Pattern>, body: Expression, at: Offset }
pub data Example { expression: Expression, at: Offset }

pub data Function {
  name: Text,
  parameters: List<TypeId>,
  result: TypeId,
  equations: List<Equation> = [],
  at: Offset,
}

pub data Program { schema: Schema, functions: List<Function> = [], examples: List<Example> = [] }

// Visits every call, including those in the arguments of others, in the order that they're written.
pub fn Expression.each_call(self, visit: fn(Call)) {
  match self {
    :variable(_) | :numeral(_) => {}
    :node(_, fields) => for field in fields { field.each_call(visit) }
    :call(call) => {
      visit(call)
      for argument in call.arguments { argument.each_call(visit) }
    }
  }
}
