// What it means for an expression to be a direct part of a pattern.
import ./meaning {
  Tree, all_match, pattern_weight, values_are_each_ones, binds, bound_by, evaluates_to, tree_of,
  value_of,
}
import ./numerals { Numeral }
import ./program { Expression, Pattern, Program }
import ./typing { are_numbered, total_variables }

// A direct part repeats one of the fields of the pattern's top node.
pub spec fn is_direct_part(whole: Pattern, part: Expression) -> Bool {
  whole is :node(_, fields) and any field in fields { repeats(part, field) }
}

pub spec fn is_field(whole: Pattern, part: Expression, at: Int) -> Bool {
  whole is :node(_, fields) and 0 <= at < fields.size and repeats(part, fields[at])
}

spec fn repeats(expression: Expression, pattern: Pattern) -> Bool {
  match expression {
    :call(_) => false
    :named(_, value) => repeats(value, pattern)
    :variable(used) => pattern is :variable(bound) and used == bound
    :node(built, parts) => {
      :node(constructor, fields) = pattern else return false
      built == constructor
        and parts.size == fields.size
        and every at in 0..fields.size { repeats(parts[at], fields[at]) }
    }
    :numeral(numeral) => {
      :node(constructor, fields) = pattern else return false
      smaller =
        numeral.predecessor() else return constructor == numeral.naturals.zero and fields.size == 0
      constructor == numeral.naturals.successor
        and fields.size == 1
        and repeats(:numeral(smaller), fields[0])
    }
  }
}

// The fields of the pattern's top node that the expression repeats. They may differ in type.
pub fn repeated_fields(whole: Pattern, part: Expression) -> List<Size> {
  claim every at: Size { result.has(at) == is_field(whole, part, at) }

  :node(_, fields) = whole else return []
  var found = List<Size>()
  for at, field in fields {
    if spells(part, field) { found.push(at) }
  }

  found
}

// Whether an expression repeats a pattern, and so has the value that the pattern matched.
fn spells(expression: Expression, pattern: Pattern) -> Bool {
  claim result == repeats(expression, pattern)

  if expression is :named(_, value) { return spells(value, pattern) }
  match pattern {
    :wildcard => false
    :variable(bound) => expression is :variable(used) and used == bound
    :node(constructor, fields) => match expression {
      :node(built, parts) => built == constructor and spells_all(parts, fields)
      :numeral(numeral) => {
        if numeral.constructor() != constructor { return false }
        smaller = numeral.predecessor() else return fields.is_empty()
        fields is [field] and spells(:numeral(smaller), field)
      }
      :variable(_) | :call(_) | :named(_, _) => false
    }
  }
}

fn spells_all(expressions: [Expression], patterns: [Pattern]) -> Bool {
  claim result
    == (expressions.size == patterns.size
      and every at in 0..patterns.size { repeats(expressions[at], patterns[at]) })

  expressions.size == patterns.size
    and every at in 0..patterns.size { spells(expressions[at], patterns[at]) }
}

// The harm to rule out is a call on anything but a field of the value that was matched.
pub proof fn a_direct_part_is_a_field(
  whole: Pattern,
  part: Expression,
  tree: Tree,
  variables: [Tree],
) {
  require is_direct_part(whole, part), binds(whole, tree, variables)
  claim any field in tree.fields { evaluates_to(part, field, variables) }

  if whole is :node(_, fields) {
    prove every at in 0..fields.size {
      if repeats(part, fields[at]) { evaluates_to(part, tree.fields[at], variables) }
    } by {
      a_repeat_has_the_same_value(part, fields[at], tree.fields[at], variables)
    }
  }
}

proof fn a_repeat_has_the_same_value(
  expression: Expression,
  pattern: Pattern,
  tree: Tree,
  variables: [Tree],
) {
  claim if repeats(expression, pattern) and binds(pattern, tree, variables) {
    evaluates_to(expression, tree, variables)
  }

  if not (repeats(expression, pattern) and binds(pattern, tree, variables)) { return }
  if expression is :named(_, value) { a_repeat_has_the_same_value(value, pattern, tree, variables) }
  :node(_, fields) = pattern else return
  if expression is :node(_, parts) {
    prove every at in 0..fields.size { evaluates_to(parts[at], tree.fields[at], variables) } by {
      a_repeat_has_the_same_value(parts[at], fields[at], tree.fields[at], variables)
    }
  } else if expression is :numeral(numeral) and numeral.predecessor() is some(smaller) {
    a_repeat_has_the_same_value(:numeral(smaller), fields[0], tree.fields[0], variables)
  }
}

// When an equation applies, a direct part of one of its patterns is that field of the argument.
pub proof fn a_field_has_its_value(
  program: Program,
  patterns: [Pattern],
  arguments: [Tree],
  slot: Size,
  part: Expression,
  at: Size,
  limit: Int,
) {
  require are_numbered(patterns, 0), all_match(patterns, arguments)
  require slot < patterns.size, is_field(patterns[slot], part, at)

  spec variables = bound_by(patterns, arguments)
  claim arguments[slot].fields.get(at) is some(field)
    and value_of(program, part, variables, limit) == field

  matching_binds(patterns, arguments, 0, variables)
  :node(_, fields) = patterns[slot] else return
  a_repeat_has_the_same_value(part, fields[at], arguments[slot].fields[at], variables)
  a_value_needs_no_calls(program, part, arguments[slot].fields[at], variables, limit)
}

// Whether `whole` has these values, starting at a position.
pub spec fn has_at(whole: [Tree], first: Int, values: [Tree]) -> Bool {
  0 <= first <= whole.size - values.size
    and every at in 0..values.size { whole[first + at] == values[at] }
}

proof fn matching_binds(patterns: [Pattern], trees: [Tree], first: Int, variables: [Tree]) {
  require are_numbered(patterns, first), all_match(patterns, trees)
  decreases patterns.sum(each => pattern_weight(each))
  claim bound_by(patterns, trees).size == total_variables(patterns)
  claim if has_at(variables, first, bound_by(patterns, trees)) {
    every at in 0..patterns.size { binds(patterns[at], trees[at], variables) }
  }

  if patterns.size == 0 { return }
  last = patterns.size - 1
  matching_binds(patterns[..last], trees[..last], first, variables)
  :node(_, fields) = patterns[last] else return
  matching_binds(fields, trees[last].fields, first + total_variables(patterns[..last]), variables)
}

proof fn a_value_needs_no_calls(
  program: Program,
  expression: Expression,
  tree: Tree,
  variables: [Tree],
  limit: Int,
) {
  require evaluates_to(expression, tree, variables)
  claim value_of(program, expression, variables, limit) == tree

  if expression is :numeral(numeral) { a_numeral_has_one_value(numeral, tree, variables) }
  :node(_, fields) = expression else return
  prove every at in 0..fields.size {
    value_of(program, fields[at], variables, limit) == tree.fields[at]
  } by {
    a_value_needs_no_calls(program, fields[at], tree.fields[at], variables, limit)
  }

  values_are_each_ones(program, fields, variables, limit, tree.fields)
}

proof fn a_numeral_has_one_value(numeral: Numeral, tree: Tree, variables: [Tree]) {
  require evaluates_to(:numeral(numeral), tree, variables)
  decreases numeral.count
  claim tree_of(numeral) == tree

  if numeral.predecessor() is some(smaller) {
    a_numeral_has_one_value(smaller, tree.fields[0], variables)
  }
}
