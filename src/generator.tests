// Writes random programs that the spec accepts, with an example that reaches each equation. They
// have mutual types and functions, nested and overlapping patterns, and nested recursive calls.
import random { Rng }

// A pattern or a value. A variable's head is its name.
data Tree { head: Text, sort: Int, parts: List<Tree> = [], is_variable: Bool = false }

data Kind { name: Text, fields: List<Int> }

// A function recurs only among those of its layer, and may call a lower layer in any way.
data Function { name: Text, parameters: List<Int>, sort: Int, shrinking: Int, layer: Int }

// `sorts` has each type's constructors, of which the first uses only earlier types.
type Generator {
  rng: Rng,
  sorts: List<List<Kind>>,
  sort_names: List<Text> = ["Nat"],
  is_generic: Bool,
  functions: List<Function> = [],
  free_names: List<Text> = [],
  calls_left: Int = 0,
}

pub data Generated { definitions: Text = "", examples: List<Text> = [] }

// These look like the names that the translator makes up, to provoke a clash.
const awkward_names = "n n' rec_n x1 x2 x3 x4 x5 x2' rec_x2 rec_x3 rec_x4 arg1 arg2 on_S"

// In a generic program, this sort is a type variable, and each function's last argument has it.
const variable_sort = 1

const containers = "data List a = Nil | Cons a (List a)\ndata Pair a b = Pair a b\n"

// A generic program's types have a parameter, and may hold each other inside lists and pairs.
pub fn program(seed: Int, is_generic: Bool = false) -> Generated {
  naturals: List<Kind> = [Kind { name: "Z", fields: [] }, Kind { name: "S", fields: [0] }]
  var generator = Generator { rng: random.new(seed), sorts: [naturals], is_generic }
  var made = Generated {}
  if is_generic { made.definitions.add(containers) }
  declared = generator.invent_sorts()
  generator.invent_functions()
  for sort in 0..declared {
    if generator.is_variable(sort) { continue }
    written = generator.sorts[sort].map(kind => generator.applied(kind.name, kind.fields))
    made.definitions.add("data {generator.sort_names[sort]} = {written.join(" | ")}\n")
  }

  for function in copy generator.functions { generator.define(function, edit made) }
  made
}

fn Generator.is_variable(self, sort: Int) -> Bool { @is_generic and sort == variable_sort }

fn Generator.applied(self, head: Str, sorts: [Int]) -> Text {
  names = sorts.map(sort => @sort_names[sort])
  head + names.map(name => if name.has(' ') { " ({name})" } else { " {name}" }).join("")
}

// Returns how many there are before the lists and pairs.
fn Generator.invent_sorts(edit self) -> Int {
  if @is_generic {
    _ = @add_sort("a", [Kind { name: "1", fields: [] }, Kind { name: "2", fields: [] }])
  }

  first = @sorts.size
  count = first + if @is_generic { 1 + @rng.below(2) } else { @rng.below(4) }
  for sort in first..count {
    _ = @add_sort(if @is_generic { "T{sort} a" } else { "T{sort}" }, [])
  }

  for sort in first..count {
    for at in 0..1 + @rng.below(3) {
      limit = if at == 0 { sort } else { count }
      size = @rng.below(4)
      fields = List.filled_by(size, _ => @field_sort(limit))
      @sorts[sort].push(Kind { name: "C{sort}_{at}", fields })
    }
  }

  count
}

fn Generator.field_sort(edit self, limit: Int) -> Int {
  if not @is_generic { return @rng.below(limit) }
  sort = max(@rng.below(limit), @rng.below(limit))
  fields: List<Int> = [@rng.below(limit), sort]
  item = if @rng.chance(0.15) {
    @add_sort(@applied("Pair", fields), [Kind { name: "Pair", fields }])
  } else {
    sort
  }

  if @rng.chance(0.5) { return item }
  cons = Kind { name: "Cons", fields: [item, @sorts.size] }
  @add_sort(@applied("List", [item]), [Kind { name: "Nil", fields: [] }, cons])
}

fn Generator.add_sort(edit self, name: Text, kinds: [Kind]) -> Int {
  if @sort_names.find(name) is some(sort) { return sort }
  @sort_names.push(name)
  @sorts.push(kinds)
  @sorts.size - 1
}

fn Generator.invent_functions(edit self) {
  count = @sorts.size
  usual_sort = @rng.below(count)  // Functions that share a result type call each other more.
  for at in 0..@rng.below(9) + if @is_generic { count } else { 2 } {
    arity = 1 + @rng.below(3)
    var function = Function {
      name: "f{at}",
      parameters: List.filled_by(arity, _ => @rng.below(count)),
      sort: if @rng.chance(0.7) { usual_sort } else { @rng.below(count) },
      shrinking: @rng.below(arity),
      layer: if @rng.chance(0.25) { 0 } else { 1 },
    }

    if @is_generic {
      // A cycle through inner types needs a function on each of them.
      function.parameters[function.shrinking] = count - 1 - at % (count - 2)
      if @rng.chance(0.8) {
        function = Function { ..function, sort: usual_sort, layer: 1 }
      }

      function.parameters.push(variable_sort)
    }

    @functions.push(function)
  }
}

// Each equation comes with values that no earlier one matches, so none is unreachable. The last
// equation matches everything, and `reserved` is kept for it.
fn Generator.define(edit self, function: Function, edit made: Generated) {
  var types = (function.parameters + [function.sort]).map(sort => @sort_names[sort]).join(" -> ")
  if @is_generic and @rng.chance(0.5) { types = " {types}".replace(" a", " b")[1..] }
  made.definitions.add("{function.name} : {types}\n")
  reserved = function.parameters.map(sort => @value(sort, 3))
  var rows = List<List<Tree>>()
  for tries_left in reverse 0..7 {
    is_last = tries_left == 0
    values = if is_last { copy reserved } else { function.parameters.map(sort => @value(sort, 3)) }
    @free_names = awkward_names.words().map(word => "{word}")
    @rng.shuffle(edit @free_names)
    var row = values.map(value => @pattern_for(value, if is_last { 0.0 } else { 0.8 }))
    if @is_generic { row[row.size - 1].head = "v" }
    if rows.any(earlier => matches(earlier, values)) { continue }
    if not is_last and matches(row, reserved) { continue }

    @calls_left = 1 + function.layer
    body = @expression(function, row, function.sort, 3)
    made.definitions.add("{function.name}{operands(row)} = {body}\n")
    made.examples.push("{function.name}{operands(values)}")
    rows.push(row)
  }
}

fn Generator.kind(edit self, sort: Int, depth: Int) -> Kind {
  count = @sorts[sort].size
  at = if depth <= 0 { 0 } else { max(@rng.below(count), @rng.below(count)) }
  @sorts[sort][at]
}

fn Generator.value(edit self, sort: Int, depth: Int) -> Tree {
  kind = @kind(sort, depth)
  Tree { head: kind.name, sort, parts: kind.fields.map(field => @value(field, depth - 1)) }
}

fn Generator.pattern_for(edit self, value: Tree, detail: F64) -> Tree {
  if not @is_variable(value.sort) and @rng.chance(detail) {
    parts = value.parts.map(part => @pattern_for(part, detail / 3.0))
    return Tree { head: value.head, sort: value.sort, parts }
  }

  head = if @rng.chance(0.15) { "_" } else { @free_names.pop() else "_" }
  Tree { head, sort: value.sort, is_variable: true }
}

fn Generator.expression(edit self, caller: Function, row: [Tree], sort: Int, depth: Int) -> Text {
  if @calls_left > 0 and @rng.chance(0.6) and @call(caller, row, sort, depth) is some(call) {
    return call
  }

  in_scope = row.flat_map(variables).filter(variable => variable.sort == sort)
  if depth < 3 and @rng.chance(0.7) and @rng.choice(in_scope) is some(variable) {
    return variable.head
  }

  if @is_variable(sort) { return "v" }
  kind = @kind(sort, depth)
  parts = kind.fields.map(field => " {@expression(caller, row, field, depth - 1)}")
  "({kind.name}{parts.join("")})"
}

fn Generator.call(edit self, caller: Function, row: [Tree], sort: Int, depth: Int) -> Text? {
  direct_parts = row[caller.shrinking].parts.filter(part => not has_wildcard(part))
  allowed = @functions.filter(callee => {
    can_shrink = direct_parts.any(part => part.sort == callee.parameters[callee.shrinking])
    callee.sort == sort
      and (callee.layer < caller.layer or (callee.layer == caller.layer and can_shrink))
  })

  callee = try @rng.choice(allowed)
  @calls_left -= 1
  var text = "({callee.name}"
  for at, parameter in callee.parameters {
    if at == callee.shrinking and callee.layer == caller.layer {
      text.add(operands([try @rng.choice(direct_parts.filter(part => part.sort == parameter))]))
    } else {
      text.add(" {@expression(caller, row, parameter, depth - 1)}")
    }
  }

  "{text})"
}

fn matches(patterns: [Tree], values: [Tree]) -> Bool {
  every at, pattern in patterns {
    pattern.is_variable
      or (pattern.head == values[at].head and matches(pattern.parts, values[at].parts))
  }
}

fn has_wildcard(pattern: Tree) -> Bool { pattern.head == "_" or pattern.parts.any(has_wildcard) }

fn variables(pattern: Tree) -> List<Tree> {
  if pattern.is_variable and pattern.head != "_" { return [pattern] }
  pattern.parts.flat_map(variables)
}

fn operands(trees: [Tree]) -> Text {
  text = trees.map(tree => " ({tree.head}{operands(tree.parts)})").join("")
  text.replace("(S (Z))", "1")  // This mixes numerals with constructors.
}
