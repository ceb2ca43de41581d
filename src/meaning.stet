// What patterns and expressions mean. Only claims use this module.
import ./program { Expression, Function, Pattern }
import ./schema { ConstructorId, Schema, TypeId }

pub spec data Tree { constructor: ConstructorId, fields: List<Tree> }

pub spec fn has_type(schema: Schema, tree: Tree, wanted: TypeId) -> Bool {
  constructor = schema.constructors.get(Int(tree.constructor)) else return false
  constructor.owner == wanted
    and tree.fields.size == constructor.fields.size
    and every at in 0..tree.fields.size {
      has_type(schema, tree.fields[at], constructor.fields[at])
    }
}

pub spec fn have_types(schema: Schema, trees: [Tree], wanted: [TypeId]) -> Bool {
  trees.size == wanted.size
    and every at in 0..trees.size { has_type(schema, trees[at], wanted[at]) }
}

pub spec fn matches(pattern: Pattern, tree: Tree) -> Bool {
  :node(constructor, fields) = pattern else return true
  tree.constructor == constructor
    and tree.fields.size == fields.size
    and every at in 0..fields.size { matches(fields[at], tree.fields[at]) }
}

pub spec fn all_match(patterns: [Pattern], trees: [Tree]) -> Bool {
  patterns.size == trees.size and every at in 0..trees.size { matches(patterns[at], trees[at]) }
}

// The equation that applies to these arguments.
pub spec fn first_equation(function: Function, arguments: [Tree]) -> Int? {
  function.equations.find_where(each => all_match(each.patterns, arguments))
}

// Whether a tree matches a pattern, and gives its variables these values.
pub spec fn binds(pattern: Pattern, tree: Tree, variables: [Tree]) -> Bool {
  match pattern {
    :wildcard => true
    :variable(variable) => variables.get(variable.position) == tree
    :node(constructor, fields) => tree.constructor == constructor
      and tree.fields.size == fields.size
      and every at in 0..fields.size { binds(fields[at], tree.fields[at], variables) }
  }
}

// Whether an expression has this value without calling anything.
pub spec fn evaluates_to(expression: Expression, tree: Tree, variables: [Tree]) -> Bool {
  match expression {
    :call(_) => false
    :variable(variable) => variables.get(variable.position) == tree
    :node(constructor, fields) => tree.constructor == constructor
      and tree.fields.size == fields.size
      and every at in 0..fields.size { evaluates_to(fields[at], tree.fields[at], variables) }
    :numeral(numeral) => {
      if tree.constructor != numeral.constructor() { return false }
      smaller = numeral.predecessor() else return tree.fields.size == 0
      tree.fields.size == 1 and evaluates_to(:numeral(smaller), tree.fields[0], variables)
    }
  }
}
