// Chooses an argument of each function in a group, so that every recursive call passes a direct
// part of its caller's chosen argument as its callee's.
import ./program { Call, Expression, Pattern }

// `caller` and `callee` are positions in the group. `patterns` are those of the call's equation.
pub data RecursiveCall { caller: Size, callee: Size, patterns: List<Pattern>, call: Call }

// Says that a call's argument `passed` isn't a direct part of its caller's argument `matched`, or
// of any of its caller's arguments if that's none.
pub data Objection { call: Size, passed: Size, matched: Size? }

pub type Outcome =
  | chosen(List<Size>)              // an argument of each function
  | refused(List<List<Objection>>)  // an objection to each argument of each function

type Attempt = chosen(List<Size>) | blocked(Objection)

// `arities` has each function's number of arguments. The calls have to lead from every function to
// every other.
pub fn choose(arities: [Size], calls: [RecursiveCall]) -> Outcome {
  var refusal = List<List<Objection>>()
  for function, arity in arities {
    var objections = List<Objection>()
    for argument in 0..arity {
      match attempt(calls, List<Size?>.filled(arities.size, none), function, argument) {
        :chosen(arguments) => return :chosen(arguments)
        :blocked(objection) => objections.push(objection)
      }
    }

    refusal.push(objections)
  }

  :refused(refusal)
}

// Adds one function's argument to a partial choice, and tries to complete it.
//
// It works back from callees to their callers. A variable is a part of only one argument, so a
// callee's choice settles its caller's, and the combinations needn't all be tried. Only a constant,
// such as `Zero`, can be a part of several.
fn attempt(
  calls: [RecursiveCall],
  take partial: List<Size?>,
  function: Size,
  argument: Size,
) -> Attempt {
  partial[function] = argument
  open = calls.find_where(call => call.is_open(partial)) else return :chosen(
    partial.map(each => each else panic("a group's functions all call each other"))
  )

  call = calls[open]
  passed = partial[call.callee] else panic("an open call's callee has an argument")
  var objection = Objection { call: open, passed, matched: partial[call.caller] }
  if objection.matched is not none { return :blocked(objection) }

  for matched in 0..call.patterns.size {
    if not call.shrinks(matched, passed) { continue }
    match attempt(calls, copy partial, call.caller, matched) {
      :chosen(arguments) => return :chosen(arguments)
      :blocked(later) => objection = later
    }
  }

  :blocked(objection)
}

// Whether the callee's argument is chosen, and the call isn't yet known to shrink it.
fn RecursiveCall.is_open(self, partial: [Size?]) -> Bool {
  passed = partial[@callee] else return false
  matched = partial[@caller] else return true
  not @shrinks(matched, passed)
}

fn RecursiveCall.shrinks(self, matched: Size, passed: Size) -> Bool {
  find_direct_part(@patterns[matched], @call.arguments[passed]) is not none
}

// Which field of the pattern's top node the expression is, if it's one of them.
pub fn find_direct_part(whole: Pattern, part: Expression) -> Size? {
  :node(_, fields) = whole else return none
  fields.find_where(field => spells(part, field))
}

// Whether an expression repeats a pattern, and so has the value that the pattern matched.
fn spells(expression: Expression, pattern: Pattern) -> Bool {
  match pattern {
    :wildcard => false
    :variable(bound) => expression is :variable(used) and used == bound
    :node(constructor, fields) => match expression {
      :node(built, parts) => built == constructor and spells_all(parts, fields)
      :numeral(numeral) => {
        if numeral.constructor() != constructor { return false }
        smaller = numeral.predecessor() else return fields.is_empty()
        fields is [field] and spells(:numeral(smaller), field)
      }
      :variable(_) | :call(_) => false
    }
  }
}

fn spells_all(expressions: [Expression], patterns: [Pattern]) -> Bool {
  expressions.size == patterns.size
    and every at in 0..patterns.size { spells(expressions[at], patterns[at]) }
}
