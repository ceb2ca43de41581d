// What patterns and expressions mean. Only claims use this module.
import ./numerals { Numeral }
import ./program { Expression, Function, FunctionId, Pattern, Program }
import ./schema { ConstructorId, Schema }
import ./types { Type, all_substituted, substituted }

pub spec data Tree { constructor: ConstructorId, fields: List<Tree> }

// A type variable could be anything, so every tree has it as a type.
pub spec fn has_type(schema: Schema, tree: Tree, wanted: Type) -> Bool {
  :applied(id, arguments) = wanted else return true
  constructor = schema.constructors.get(Int(tree.constructor)) else return false
  constructor.owner == id
    and tree.fields.size == constructor.fields.size
    and every at in 0..tree.fields.size {
      has_type(schema, tree.fields[at], substituted(constructor.fields[at], arguments))
    }
}

pub spec fn have_types(schema: Schema, trees: [Tree], wanted: [Type]) -> Bool {
  trees.size == wanted.size
    and every at in 0..trees.size { has_type(schema, trees[at], wanted[at]) }
}

// Whether a function takes these arguments, once some types are put in for its type variables.
pub spec fn takes(schema: Schema, function: Function, instance: [Type], arguments: [Tree]) -> Bool {
  instance.size == function.variables.size
    and have_types(schema, arguments, all_substituted(function.parameters, instance))
}

// So a function that works on every tree in its variables' places works at every type.
pub proof fn an_instance_has_fewer_values(
  schema: Schema,
  function: Function,
  instance: [Type],
  arguments: [Tree],
) {
  require takes(schema, function, instance, arguments)
  claim have_types(schema, arguments, function.parameters)

  prove every at, parameter in function.parameters {
    has_type(schema, arguments[at], parameter)
  } by {
    an_instance_refines(parameter, instance)
    refining_keeps_values(schema, arguments[at], substituted(parameter, instance), parameter)
  }
}

// Whether one type is another, with any types in the places of that one's variables.
spec fn refines(special: Type, general: Type) -> Bool {
  :applied(id, parts) = general else return true
  special is :applied(head, others)
    and head == id
    and others.size == parts.size
    and every at in 0..parts.size { refines(others[at], parts[at]) }
}

proof fn an_instance_refines(general: Type, instance: [Type]) {
  claim refines(substituted(general, instance), general)
}

proof fn fields_are_refined(field: Type, special: [Type], general: [Type]) {
  require special.size == general.size
  require every at in 0..general.size { refines(special[at], general[at]) }
  claim refines(substituted(field, special), substituted(field, general))
}

proof fn refining_keeps_values(schema: Schema, tree: Tree, special: Type, general: Type) {
  require refines(special, general), has_type(schema, tree, special)
  claim has_type(schema, tree, general)

  :applied(_, parts) = general else return
  :applied(_, others) = special else return
  fields = schema.constructors[tree.constructor].fields
  prove every at, field in fields {
    has_type(schema, tree.fields[at], substituted(field, parts))
  } by {
    fields_are_refined(field, others, parts)
    refining_keeps_values(
      schema,
      tree.fields[at],
      substituted(field, others),
      substituted(field, parts),
    )
  }
}

pub spec fn matches(pattern: Pattern, tree: Tree) -> Bool {
  :node(constructor, fields) = pattern else return true
  tree.constructor == constructor
    and tree.fields.size == fields.size
    and every at in 0..fields.size { matches(fields[at], tree.fields[at]) }
}

pub spec fn all_match(patterns: [Pattern], trees: [Tree]) -> Bool {
  patterns.size == trees.size and every at in 0..trees.size { matches(patterns[at], trees[at]) }
}

// The equation that applies to these arguments.
pub spec fn first_equation(function: Function, arguments: [Tree]) -> Int? {
  function.equations.find_where(each => all_match(each.patterns, arguments))
}

// Whether a tree matches a pattern, and gives its variables these values.
pub spec fn binds(pattern: Pattern, tree: Tree, variables: [Tree]) -> Bool {
  match pattern {
    :wildcard => true
    :variable(variable) => variables.get(variable.position) == tree
    :node(constructor, fields) => tree.constructor == constructor
      and tree.fields.size == fields.size
      and every at in 0..fields.size { binds(fields[at], tree.fields[at], variables) }
  }
}

// Whether an expression has this value without calling anything.
pub spec fn evaluates_to(expression: Expression, tree: Tree, variables: [Tree]) -> Bool {
  match expression {
    :call(_) => false
    :named(_, value) => evaluates_to(value, tree, variables)
    :variable(variable) => variables.get(variable.position) == tree
    :node(constructor, fields) => tree.constructor == constructor
      and tree.fields.size == fields.size
      and every at in 0..fields.size { evaluates_to(fields[at], tree.fields[at], variables) }
    :numeral(numeral) => {
      if tree.constructor != numeral.constructor() { return false }
      smaller = numeral.predecessor() else return tree.fields.size == 0
      tree.fields.size == 1 and evaluates_to(:numeral(smaller), tree.fields[0], variables)
    }
  }
}

// The values that some patterns give to their variables, from left to right.
pub spec fn bound_by(patterns: [Pattern], trees: [Tree]) -> [Tree] {
  decreases patterns.sum(each => pattern_weight(each))

  if patterns.size == 0 or trees.size == 0 { return [] }
  before = bound_by(patterns[..patterns.size - 1], trees[..trees.size - 1])
  tree = trees[trees.size - 1]
  match patterns[patterns.size - 1] {
    :wildcard => before
    :variable(_) => before + [tree]
    :node(_, fields) => before + bound_by(fields, tree.fields)
  }
}

pub spec fn tree_of(numeral: Numeral) -> Tree {
  decreases numeral.count

  smaller = numeral.predecessor()
    else return Tree { constructor: numeral.naturals.zero, fields: [] }
  Tree { constructor: numeral.naturals.successor, fields: [tree_of(smaller)] }
}

// Stands for a limit of any size, where `every limit: Int` would stop at 64 bits.
pub spec data Limit { depth: Int }

// A function's value by its equations, as they're written. Calls may nest `limit` deep. There's no
// value if they go deeper, if an argument has the wrong type, or if no equation matches.
pub spec fn by_equations(program: Program, id: FunctionId, arguments: [Tree], limit: Int) -> Tree? {
  decreases (limit, 0)

  function = try program.functions.get(Int(id))
  if limit <= 0 or not have_types(program.schema, arguments, function.parameters) { return none }
  equation = function.equations[try first_equation(function, arguments)]
  value_of(program, equation.body, bound_by(equation.patterns, arguments), limit - 1)
}

pub spec fn value_of(
  program: Program,
  expression: Expression,
  variables: [Tree],
  limit: Int,
) -> Tree? {
  decreases (limit, weight(expression))

  match expression {
    :variable(variable) => variables.get(variable.position)
    :named(_, value) => value_of(program, value, variables, limit)
    :numeral(numeral) => tree_of(numeral)
    :node(constructor, fields) => Tree {
      constructor,
      fields: try values_of(program, fields, variables, limit),
    }
    :call(call) => {
      by_equations(
        program,
        call.callee,
        try values_of(program, call.arguments, variables, limit),
        limit,
      )
    }
  }
}

pub spec fn values_of(
  program: Program,
  expressions: [Expression],
  variables: [Tree],
  limit: Int,
) -> [Tree]? {
  opaque

  decreases (limit, 1 + expressions.sum(each => weight(each)))

  if expressions.size == 0 { return [] }
  before = try values_of(program, expressions[..expressions.size - 1], variables, limit)
  before + [try value_of(program, expressions[expressions.size - 1], variables, limit)]
}

pub proof fn values_are_each_ones(
  program: Program,
  expressions: [Expression],
  variables: [Tree],
  limit: Int,
  trees: [Tree],
) {
  decreases expressions.size
  claim (values_of(program, expressions, variables, limit) == trees)
    == (trees.size == expressions.size and every at in 0..trees.size {
      value_of(program, expressions[at], variables, limit) == trees[at]
    })

  if expressions.size == 0 or trees.size == 0 { return }
  values_are_each_ones(
    program,
    expressions[..expressions.size - 1],
    variables,
    limit,
    trees[..trees.size - 1],
  )
}

// The weights count parts. They're only here to show that the functions above end.
pub spec fn pattern_weight(pattern: Pattern) -> Int {
  claim result > 0

  if pattern is :node(_, fields) { 1 + fields.sum(field => pattern_weight(field)) } else { 1 }
}

pub spec fn weight(expression: Expression) -> Int {
  claim result > 0

  match expression {
    :variable(_) | :numeral(_) => 1
    :node(_, fields) => 2 + fields.sum(field => weight(field))
    :call(call) => 2 + call.arguments.sum(argument => weight(argument))
    :named(_, value) => 1 + weight(value)
  }
}
