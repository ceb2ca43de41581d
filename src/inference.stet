// Infers the types in one equation or example. The unifier finds them, and a small proved check
// confirms that they make each pair of types equal.
import ./schema { Schema }
import ./source { Offset, problem }
import ./types { Type, all_substituted, substituted }
import ./unifier { Node, Solution, Unifier }

// The first unknowns are the signature's variables, which have these `names`.
pub type Inference {
  pub readonly names: List<Text>,
  unifier: Unifier,
  pairs: List<(Type, Type)> = [],
}

pub fn Inference.new(names: [Text]) -> Inference {
  claim result.names == names

  Inference { names, unifier: Unifier(names.size) }
}

// Whether these types for the unknowns do all that has been asked so far.
pub spec fn Inference.allows(self, unknowns: [Type]) -> Bool {
  every pair in @pairs {
    substituted(pair.0, unknowns) == substituted(pair.1, unknowns)
  }
}

// Whether all that was asked before is still asked.
pub spec fn Inference.extends(self, before: Inference) -> Bool {
  @names == before.names and before.pairs.is_prefix_of(@pairs)
}

pub fn Inference.fresh(edit self, count: Size) -> List<Type> {
  claim result.size == count and @extends(old self)

  @unifier.fresh(count)
}

pub fn Inference.equate(edit self, schema: Schema, at: Offset, wanted: Type, found: Type) {
  claim @extends(old self)
  claim every unknowns: [Type] {
    if succeeds and @allows(unknowns) {
      substituted(wanted, unknowns) == substituted(found, unknowns)
    }
  }

  if wanted == found { return }
  if not @unifier.unify(wanted, found) {
    expected = @unifier.written(wanted, schema, @names)
    actual = @unifier.written(found, schema, @names)
    fail problem(at, "expected the type `{expected}`, but this has the type `{actual}`")
  }

  @pairs.push((wanted, found))
}

// Returns a type for each unknown. A variable in one is the signature's, or else has stayed open.
pub fn Inference.solve(edit self, at: Offset) -> List<Type> {
  // The answer holds whatever types are put in for the signature's variables.
  claim every instance: [Type] {
    if succeeds and instance.size == (old @names).size {
      unknowns = all_substituted(result, instance)
      (old self).allows(unknowns) and instance.is_prefix_of(unknowns)
    }
  }

  solution = @unifier.solution() else fail problem(at, "a type here would have to contain itself")
  inferred = types_in(solution)
  for number in 0..@names.size {
    if inferred[number] != :variable(number) { panic("a signature's variable stays as it is") }
  }

  for (wanted, found) in @pairs {
    if not agree(solution, wanted, found) { panic("a solution is right") }
  }

  inferred
}

// The type of each unknown in a solution.
pub fn types_in(solution: Solution) -> List<Type> {
  values = values_of(solution.nodes)
  solution.node_of.map(node => values[node])
}

spec fn are_values(nodes: [Node], values: [Type]) -> Bool {
  every at, value in values {
    nodes.get(at) is some(node) and match node {
      :variable(_) => true
      :applied(id, parts) => value is :applied(head, arguments)
        and head == id
        and arguments.size == parts.size
        and every part in 0..parts.size { values.get(parts[part]) == arguments[part] }
    }
  }
}

// The type that each node stands for. They share their arguments, as the nodes do.
fn values_of(nodes: [Node]) -> List<Type> {
  claim result.size == nodes.size and are_values(nodes, result)

  var values = List<Type>()
  for node in nodes {
    values.push(match node {
      :variable(number) => :variable(number)
      :applied(id, parts) => :applied(id, Frozen.of(parts.map(part => values[part])))
    })
  }

  values
}

// Whether these are the values of all of a solution's nodes.
spec fn describes(solution: Solution, values: [Type]) -> Bool {
  values.size == solution.nodes.size
    and are_values(solution.nodes, values)
    and every node in solution.node_of { node < values.size }
}

// What a type comes to, given the values of a solution's nodes and of the signature's variables.
spec fn solved(solution: Solution, values: [Type], written: Type, instance: [Type]) -> Type {
  inferred = solution.node_of.map(node => values.get(node) else :variable(0))
  substituted(written, all_substituted(inferred, instance))
}

fn agree(solution: Solution, left: Type, right: Type) -> Bool {
  claim every values: [Type] {
    every instance: [Type] {
      if result and describes(solution, values) {
        solved(solution, values, left, instance) == solved(solution, values, right, instance)
      }
    }
  }

  match (left, right) {
    (:variable(unknown), _) => is_node(solution, right, solution.node_of[unknown])
    (_, :variable(unknown)) => is_node(solution, left, solution.node_of[unknown])
    (:applied(one, parts), :applied(other, others)) => one == other
      and parts.size == others.size
      and every at in 0..parts.size { agree(solution, parts[at], others[at]) }
  }
}

fn is_node(solution: Solution, written: Type, node: Size) -> Bool {
  claim every values: [Type] {
    every instance: [Type] {
      if result and describes(solution, values) and values.get(node) is some(value) {
        solved(solution, values, written, instance) == substituted(value, instance)
      }
    }
  }

  match written {
    :variable(unknown) => solution.node_of[unknown] == node
    :applied(id, parts) => solution.nodes[node] is :applied(head, nodes)
      and head == id
      and nodes.size == parts.size
      and every at in 0..parts.size { is_node(solution, parts[at], nodes[at]) }
  }
}
