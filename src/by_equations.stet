// Evaluates an expression by the equations as they were written, arguments first. It keeps a stack
// of its own, since even a small example can recur more deeply than the call stack allows.
import ./numerals { naturals_of }
import ./program { Expression, FunctionId, Pattern, Program }
import ./schema { ConstructorId }
import ./values { Value }

// `build` and `call` take their operands from the top of the stack of values.
type Step =
  | evaluate(read Expression, variables: Frozen<List<Value>>)
  | build(ConstructorId)
  | call(FunctionId)

// Every function that the expression calls has to have been accepted.
pub fn evaluate(program: Program, expression: Expression) -> Value {
  naturals = naturals_of(program.schema)
  var steps: List<Step> = [:evaluate(expression, Frozen.of([]))], stack = List<Value>()
  while steps.pop() is some(step) {
    match step {
      :evaluate(:variable(variable), variables) => stack.push(variables[variable.position])
      :evaluate(:named(_, value), variables) => steps.push(:evaluate(value.value, variables))
      :evaluate(:numeral(numeral), _) => stack.push(values.number(numeral))
      :evaluate(:node(constructor, fields), variables) => {
        steps.push(:build(constructor))
        for field in reverse fields { steps.push(:evaluate(field, variables)) }
      }
      :evaluate(:call(call), variables) => {
        steps.push(:call(call.callee))
        for argument in reverse call.arguments { steps.push(:evaluate(argument, variables)) }
      }
      :build(constructor) => {
        fields = stack.split_off(stack.size - program.schema.constructors[constructor].fields.size)
        stack.push(values.build(naturals, constructor, fields))
      }
      :call(id) => steps.push(unfold(program, id, stack.split_off(stack.size - id.parameters.size)))
    }
  }

  stack[0]
}

// Replaces a call with the right side of the first equation that matches.
fn unfold(program: Program, id: FunctionId, take arguments: List<Value>) -> Step {
  for equation in id.equations {
    var variables = List<Value>()
    if bind(equation.patterns, arguments, edit variables) {
      return :evaluate(equation.body, Frozen.of(variables))
    }
  }

  panic("an accepted function's equations cover every value")
}

fn bind(patterns: [Pattern], values: [Value], edit variables: List<Value>) -> Bool {
  for at, pattern in patterns {
    match pattern {
      :wildcard => {}
      :variable(_) => variables.push(values[at])
      :node(constructor, fields) => {
        if values[at].constructor() != constructor { return false }
        if not bind(fields, values[at].fields(), edit variables) { return false }
      }
    }
  }

  true
}
