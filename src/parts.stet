// What it means for an expression to be a direct part of a pattern.
import ./program { Expression, Pattern }
import ./meaning { Tree, binds, evaluates_to }

// A direct part repeats one of the fields of the pattern's top node.
pub spec fn is_direct_part(whole: Pattern, part: Expression) -> Bool {
  whole is :node(_, fields) and any field in fields { repeats(part, field) }
}

spec fn repeats(expression: Expression, pattern: Pattern) -> Bool {
  match expression {
    :call(_) => false
    :variable(used) => pattern is :variable(bound) and used == bound
    :node(built, parts) => {
      :node(constructor, fields) = pattern else return false
      built == constructor
        and parts.size == fields.size
        and every at in 0..fields.size { repeats(parts[at], fields[at]) }
    }
    :numeral(numeral) => {
      :node(constructor, fields) = pattern else return false
      smaller =
        numeral.predecessor() else return constructor == numeral.naturals.zero and fields.size == 0
      constructor == numeral.naturals.successor
        and fields.size == 1
        and repeats(:numeral(smaller), fields[0])
    }
  }
}

// Which field of the pattern's top node the expression is, if it's one of them.
pub fn find_direct_part(whole: Pattern, part: Expression) -> Size? {
  claim (result is not none) == is_direct_part(whole, part)
  claim if result is some(at) {
    whole is :node(_, fields) and at < fields.size and repeats(part, fields[at])
  }

  :node(_, fields) = whole else return none
  fields.find_where(field => spells(part, field))
}

// Whether an expression repeats a pattern, and so has the value that the pattern matched.
fn spells(expression: Expression, pattern: Pattern) -> Bool {
  claim result == repeats(expression, pattern)

  match pattern {
    :wildcard => false
    :variable(bound) => expression is :variable(used) and used == bound
    :node(constructor, fields) => match expression {
      :node(built, parts) => built == constructor and spells_all(parts, fields)
      :numeral(numeral) => {
        if numeral.constructor() != constructor { return false }
        smaller = numeral.predecessor() else return fields.is_empty()
        fields is [field] and spells(:numeral(smaller), field)
      }
      :variable(_) | :call(_) => false
    }
  }
}

fn spells_all(expressions: [Expression], patterns: [Pattern]) -> Bool {
  claim result
    == (expressions.size == patterns.size
      and every at in 0..patterns.size { repeats(expressions[at], patterns[at]) })

  expressions.size == patterns.size
    and every at in 0..patterns.size { spells(expressions[at], patterns[at]) }
}

// The harm to rule out is a call on anything but a field of the value that was matched.
pub proof fn a_direct_part_is_a_field(
  whole: Pattern,
  part: Expression,
  tree: Tree,
  variables: [Tree],
) {
  require is_direct_part(whole, part), binds(whole, tree, variables)
  claim any field in tree.fields { evaluates_to(part, field, variables) }

  if whole is :node(_, fields) {
    prove every at in 0..fields.size {
      if repeats(part, fields[at]) { evaluates_to(part, tree.fields[at], variables) }
    } by {
      a_repeat_has_the_same_value(part, fields[at], tree.fields[at], variables)
    }
  }
}

proof fn a_repeat_has_the_same_value(
  expression: Expression,
  pattern: Pattern,
  tree: Tree,
  variables: [Tree],
) {
  claim if repeats(expression, pattern) and binds(pattern, tree, variables) {
    evaluates_to(expression, tree, variables)
  }

  if not (repeats(expression, pattern) and binds(pattern, tree, variables)) { return }
  :node(_, fields) = pattern else return
  if expression is :node(_, parts) {
    prove every at in 0..fields.size { evaluates_to(parts[at], tree.fields[at], variables) } by {
      a_repeat_has_the_same_value(parts[at], fields[at], tree.fields[at], variables)
    }
  } else if expression is :numeral(numeral) and numeral.predecessor() is some(smaller) {
    a_repeat_has_the_same_value(:numeral(smaller), fields[0], tree.fields[0], variables)
  }
}
