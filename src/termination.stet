// Why the equations of an accepted function have a value for all arguments of the right types.
// Only claims use this module.
//
// A call is of an earlier plan, or of the same plan on a smaller tree, so the proof goes by
// induction on those two.
import ./acceptance { Plan, are_sound, shrinks }
import ./cases
import ./groups { calls }
import ./meaning {
  Limit, Tree, all_match, bound_by, by_equations, first_equation, has_type, have_types,
  pattern_weight, takes, tree_of, value_of, values_of,
}
import ./numerals { Numeral }
import ./parts { a_field_has_its_value, is_field }
import ./program { Call, Expression, FunctionId, Pattern, Program }
import ./schema { Schema }
import ./types { Type, all_substituted, substituted }
import ./typing {
  Typing, are_naturals, are_numbered, expression_fits, fits_instance, is_well_typed, patterns_fit,
  signatures_of, total_variables,
}

// A value, and how deeply calls have to nest to reach it.
pub spec data Outcome { value: Tree, depth: Int }

spec data Outcomes { values: List<Tree>, depth: Int }

// The outcomes of a call's arguments, and the types for its callee's variables.
spec data Given { instance: List<Type>, values: List<Tree>, depth: Int }

pub spec fn ends_with(
  program: Program,
  id: FunctionId,
  instance: [Type],
  arguments: [Tree],
  outcome: Outcome,
) -> Bool {
  program.functions.get(Int(id)) is some(function)
    and has_type(program.schema, outcome.value, substituted(function.result, instance))
    and every limit: Limit {
      if limit.depth >= outcome.depth {
        by_equations(program, id, arguments, limit.depth) == outcome.value
      }
    }
}

pub spec fn finishes(
  program: Program,
  id: FunctionId,
  instance: [Type],
  arguments: [Tree],
) -> Bool {
  any outcome: Outcome { ends_with(program, id, instance, arguments, outcome) }
}

pub proof fn an_accepted_call_finishes(
  program: Program,
  plans: [Plan],
  at: Int,
  id: FunctionId,
  instance: [Type],
  arguments: [Tree],
) {
  require is_well_typed(program), are_sound(program, plans), 0 <= at < plans.size, plans[at].has(id)
  require program.functions.get(Int(id)) is some(function)
    and takes(program.schema, function, instance, arguments)
  decreases (at, shrinking_size(plans[at], id, arguments))
  claim finishes(program, id, instance, arguments)

  meaning.an_instance_has_fewer_values(program.schema, program.functions[id], instance, arguments)
  number = first_equation(program.functions[id], arguments) else return
  equation = program.functions[id].equations[number]
  variables = bound_by(equation.patterns, arguments)
  prove every call: Call {
    every given: Given {
      if equation.body.has_call(call) and is_given(program, call, variables, given) {
        finishes(program, call.callee, given.instance, given.values)
      }
    }
  } by {
    if plans[at].has(call.callee) {
      a_recursive_call_shrinks(program, plans[at], id, arguments, number, call, given)
      an_accepted_call_finishes(program, plans, at, call.callee, given.instance, given.values)
    } else if plans[..at].find_where(plan => plan.has(call.callee)) is some(earlier) {
      an_accepted_call_finishes(program, plans, earlier, call.callee, given.instance, given.values)
    }
  }

  an_equation_finishes(program, id, instance, arguments, number)
}

spec fn size_of(tree: Tree) -> Int {
  claim result > 0
  claim every field in tree.fields { size_of(field) < result }

  1 + tree.fields.sum(field => size_of(field))
}

spec fn shrinking_size(plan: Plan, id: FunctionId, arguments: [Tree]) -> Int {
  claim result >= 0

  :recursive(members) = plan else return 0
  member = members.first_where(each => each.id == id) else return 0
  tree = arguments.get(member.split.slot) else return 0
  size_of(tree)
}

// Whether these are the values of a call's arguments, and they have the right types.
spec fn is_given(program: Program, call: Call, variables: [Tree], given: Given) -> Bool {
  program.functions.get(Int(call.callee)) is some(callee)
    and takes(program.schema, callee, given.instance, given.values)
    and values_of(program, call.arguments, variables, given.depth) == given.values
}

proof fn a_recursive_call_shrinks(
  program: Program,
  plan: Plan,
  id: FunctionId,
  arguments: [Tree],
  number: Int,
  call: Call,
  given: Given,
) {
  require is_well_typed(program), plan.is_sound(program), plan.has(id), plan.has(call.callee)
  require program.functions.get(Int(id)) is some(function)
    and first_equation(function, arguments) == number

  spec equation = program.functions[id].equations[number]
  spec variables = bound_by(equation.patterns, arguments)

  require equation.body.has_call(call), is_given(program, call, variables, given)

  claim shrinking_size(plan, call.callee, given.values) < shrinking_size(plan, id, arguments)

  :recursive(members) = plan else return
  caller = members.first_where(each => each.id == id) else return
  callee = members.first_where(each => each.id == call.callee) else return
  prove shrinks(program, id, caller.split.slot, call.callee, callee.split.slot)
  (slot, part) = (caller.split.slot, call.arguments[callee.split.slot])
  meaning.values_are_each_ones(program, call.arguments, variables, given.depth, given.values)
  prove any field: Size { is_field(equation.patterns[slot], part, field) }
  prove every field: Size {
    if is_field(equation.patterns[slot], part, field) {
      arguments[slot].fields.get(field) == given.values[callee.split.slot]
    }
  } by {
    a_field_has_its_value(program, equation.patterns, arguments, slot, part, field, given.depth)
  }
}

spec fn calls_finish(program: Program, expression: Expression, variables: [Tree]) -> Bool {
  every call: Call {
    every given: Given {
      if expression.has_call(call) and is_given(program, call, variables, given) {
        finishes(program, call.callee, given.instance, given.values)
      }
    }
  }
}

proof fn an_equation_finishes(
  program: Program,
  id: FunctionId,
  instance: [Type],
  arguments: [Tree],
  number: Int,
) {
  require is_well_typed(program), Int(id) < program.functions.size

  spec function = program.functions[id]

  require takes(program.schema, function, instance, arguments),
    first_equation(function, arguments) == number

  spec equation = function.equations[number]
  spec variables = bound_by(equation.patterns, arguments)

  require calls_finish(program, equation.body, variables)

  claim finishes(program, id, instance, arguments)

  meaning.an_instance_has_fewer_values(program.schema, function, instance, arguments)
  signatures = signatures_of(program.functions)
  parameters = all_substituted(function.parameters, instance)
  wanted = substituted(function.result, instance)
  prove every typing: Typing {
    if fits_instance(program.schema, signatures, equation, signatures[Int(id)], instance, typing) {
      has_value(program, equation.body, variables, wanted)
    }
  } by {
    variables_have_types(
      program.schema,
      equation.patterns,
      arguments,
      parameters,
      0,
      typing.variables,
    )
    an_expression_has_a_value(program, equation.body, variables, wanted, typing)
  }

  prove every outcome: Outcome {
    if settles(program, equation.body, variables, outcome)
        and has_type(program.schema, outcome.value, wanted) {
      ends_with(program, id, instance, arguments, Outcome {
        value: outcome.value,
        depth: max(outcome.depth, 0) + 1,
      })
    }
  }
}

proof fn variables_have_types(
  schema: Schema,
  patterns: [Pattern],
  trees: [Tree],
  wanted: [Type],
  first: Int,
  types: [Type],
) {
  require are_numbered(patterns, first), patterns_fit(schema, patterns, wanted, types)
  require all_match(patterns, trees), have_types(schema, trees, wanted)
  decreases patterns.sum(each => pattern_weight(each))
  claim bound_by(patterns, trees).size == total_variables(patterns)
  claim every at, tree in bound_by(patterns, trees) {
    types.get(first + at) is some(own) and has_type(schema, tree, own)
  }

  if patterns.size == 0 { return }
  last = patterns.size - 1
  variables_have_types(schema, patterns[..last], trees[..last], wanted[..last], first, types)
  :node(constructor, fields) = patterns[last] else return
  :applied(_, arguments) = wanted[last] else return
  next = first + total_variables(patterns[..last])
  variables_have_types(
    schema,
    fields,
    trees[last].fields,
    all_substituted(schema.constructors[constructor].fields, arguments),
    next,
    types,
  )
}

spec fn settles(
  program: Program,
  expression: Expression,
  variables: [Tree],
  outcome: Outcome,
) -> Bool {
  every limit: Limit {
    if limit.depth >= outcome.depth {
      value_of(program, expression, variables, limit.depth) == outcome.value
    }
  }
}

spec fn has_value(
  program: Program,
  expression: Expression,
  variables: [Tree],
  wanted: Type,
) -> Bool {
  any outcome: Outcome {
    settles(program, expression, variables, outcome)
      and has_type(program.schema, outcome.value, wanted)
  }
}

spec fn all_settle(
  program: Program,
  expressions: [Expression],
  variables: [Tree],
  wanted: [Type],
  outcomes: Outcomes,
) -> Bool {
  have_types(program.schema, outcomes.values, wanted) and every limit: Limit {
    if limit.depth >= outcomes.depth {
      values_of(program, expressions, variables, limit.depth) == outcomes.values
    }
  }
}

proof fn operands_have_values(
  program: Program,
  expressions: [Expression],
  variables: [Tree],
  wanted: [Type],
) {
  require expressions.size == wanted.size
  require every at, each in expressions { has_value(program, each, variables, wanted[at]) }
  decreases expressions.size
  claim any outcomes: Outcomes {
    all_settle(program, expressions, variables, wanted, outcomes)
  }

  if expressions.size == 0 { return }

  last = expressions.size - 1
  operands_have_values(program, expressions[..last], variables, wanted[..last])
  prove every before: Outcomes {
    every next: Outcome {
      both = Outcomes { values: before.values + [next.value], depth: max(before.depth, next.depth) }
      if all_settle(program, expressions[..last], variables, wanted[..last], before)
          and settles(program, expressions[last], variables, next)
          and has_type(program.schema, next.value, wanted[last]) {
        all_settle(program, expressions, variables, wanted, both)
      }
    }
  }
}

proof fn an_expression_has_a_value(
  program: Program,
  expression: Expression,
  variables: [Tree],
  wanted: Type,
  typing: Typing,
) {
  require expression_fits(
    program.schema,
    signatures_of(program.functions),
    expression,
    wanted,
    typing,
  )
  require have_types(program.schema, variables, typing.variables),
    calls_finish(program, expression, variables)
  decreases meaning.weight(expression)
  claim has_value(program, expression, variables, wanted)

  if expression is :variable(variable) {
    prove settles(program, expression, variables, Outcome {
      value: variables[variable.position],
      depth: 0,
    })
  } else if expression is :numeral(numeral) {
    a_numeral_has_its_type(program.schema, numeral, wanted)
    prove settles(program, expression, variables, Outcome { value: tree_of(numeral), depth: 0 })
  } else if expression is :node(constructor, fields) and wanted is :applied(_, arguments) {
    field_types = all_substituted(program.schema.constructors[constructor].fields, arguments)
    prove every at, field in fields { has_value(program, field, variables, field_types[at]) } by {
      an_expression_has_a_value(program, field, variables, field_types[at], typing)
    }

    operands_have_values(program, fields, variables, field_types)
    prove every given: Outcomes {
      node = Tree { constructor, fields: given.values }
      if all_settle(program, fields, variables, field_types, given) {
        settles(program, expression, variables, Outcome { value: node, depth: given.depth })
          and has_type(program.schema, node, wanted)
      }
    }
  } else if expression is :call(call) {
    instance = all_substituted(call.instance, typing.unknowns)
    parameters = all_substituted(program.functions[call.callee].parameters, instance)
    prove every at, argument in call.arguments {
      has_value(program, argument, variables, parameters[at])
    } by {
      an_expression_has_a_value(program, argument, variables, parameters[at], typing)
    }

    operands_have_values(program, call.arguments, variables, parameters)
    prove every given: Outcomes {
      if all_settle(program, call.arguments, variables, parameters, given) {
        has_value(program, expression, variables, wanted)
      }
    } by {
      a_call_has_a_value(program, call, instance, variables, given)
    }
  }
}

proof fn a_call_has_a_value(
  program: Program,
  call: Call,
  instance: [Type],
  variables: [Tree],
  given: Outcomes,
) {
  require Int(call.callee) < program.functions.size

  spec callee = program.functions[call.callee]

  require instance.size == callee.variables.size
  require all_settle(
    program,
    call.arguments,
    variables,
    all_substituted(callee.parameters, instance),
    given,
  )
  require calls_finish(program, :call(call), variables)

  claim has_value(program, :call(call), variables, substituted(callee.result, instance))

  prove is_given(program, call, variables, Given {
    instance,
    values: given.values,
    depth: given.depth,
  })

  prove every outcome: Outcome {
    if ends_with(program, call.callee, instance, given.values, outcome) {
      settles(program, :call(call), variables, Outcome {
        value: outcome.value,
        depth: max(outcome.depth, given.depth),
      })
    }
  }
}

proof fn a_numeral_has_its_type(schema: Schema, numeral: Numeral, nat: Type) {
  require nat is :applied(id, []) and are_naturals(schema, numeral.naturals, id)
  decreases numeral.count
  claim has_type(schema, tree_of(numeral), nat)

  if numeral.predecessor() is some(smaller) { a_numeral_has_its_type(schema, smaller, nat) }
}
