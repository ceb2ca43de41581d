// Evaluates an expression by the equations as they were written, arguments first. It keeps a stack
// of its own, since even a small example can recur more deeply than the call stack allows.
import ./memo { Base, Memo }
import ./numerals { naturals_of }
import ./program { Expression, FunctionId, Pattern, Program }
import ./schema { ConstructorId }
import ./values { Value }

// One use of an equation.
data Frame { variables: List<Value>, base: Base }

// All but `evaluate` take their operands from the top of the stack of values.
type Step =
  | evaluate(read Expression, Frozen<Frame>)
  | remember(Base, number: Size)
  | build(ConstructorId)
  | call(FunctionId)

// Every function that the expression calls has to have been accepted.
pub fn evaluate(program: Program, expression: Expression) -> Value {
  naturals = naturals_of(program.schema)
  var steps: List<Step> = [:evaluate(expression, Frozen.of(Frame { variables: [], base: 0 }))]
  var stack = List<Value>(), named = Memo()
  while steps.pop() is some(step) {
    match step {
      :evaluate(:variable(variable), frame) => stack.push(frame.variables[variable.position])
      :evaluate(:named(number, value), frame) => if named.get(frame.base, number) is some(known) {
        stack.push(known)
      } else {
        steps.push(:remember(frame.base, number))
        steps.push(:evaluate(value.value, frame))
      }
      :evaluate(:numeral(numeral), _) => stack.push(values.number(numeral))
      :evaluate(:node(constructor, fields), frame) => {
        steps.push(:build(constructor))
        for field in reverse fields { steps.push(:evaluate(field, frame)) }
      }
      :evaluate(:call(call), frame) => {
        steps.push(:call(call.callee))
        for argument in reverse call.arguments { steps.push(:evaluate(argument, frame)) }
      }
      :remember(base, number) => named.put(base, number, stack[stack.size - 1])
      :build(constructor) => {
        fields = stack.split_off(stack.size - program.schema.constructors[constructor].fields.size)
        stack.push(values.build(naturals, constructor, fields))
      }
      :call(id) => {
        base = steps.size
        named.begin(base)
        steps.push(unfold(program, id, stack.split_off(stack.size - id.parameters.size), base))
      }
    }
  }

  stack[0]
}

// Replaces a call with the right side of the first equation that matches.
fn unfold(program: Program, id: FunctionId, take arguments: List<Value>, base: Base) -> Step {
  for equation in id.equations {
    var variables = List<Value>()
    if bind(equation.patterns, arguments, edit variables) {
      return :evaluate(equation.body, Frozen.of(Frame { variables, base }))
    }
  }

  panic("an accepted function's equations cover every value")
}

fn bind(patterns: [Pattern], values: [Value], edit variables: List<Value>) -> Bool {
  for at, pattern in patterns {
    match pattern {
      :wildcard => {}
      :variable(_) => variables.push(values[at])
      :node(constructor, fields) => {
        if values[at].constructor() != constructor { return false }
        if not bind(fields, values[at].fields(), edit variables) { return false }
      }
    }
  }

  true
}
