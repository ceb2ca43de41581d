// Turns a function's equations, whose patterns may nest and overlap, into a decision tree that
// looks at one node at a time, as a fold does. The first equation that matches wins.
import ./meaning { Tree, all_match, first_equation, have_types, matches }
import ./program { Function, Pattern }
import ./schema { ConstructorId, Schema, TypeId }
import ./types { Type, all_substituted, instances }
import ./typing { patterns_fit }

// Numbers the values in hand: first the arguments, and then the fields of each node that has been
// split on the way here.
pub type Slot = Size

pub type Decision = equation(Size) | split(Split)
pub data Split { slot: Slot, subject: TypeId, branches: List<Branch> }
pub data Branch { constructor: ConstructorId, field_names: List<Text>, decision: Decision }

// Values that no equation matches, as a pattern for each slot.
pub data Uncovered { patterns: List<Pattern> }

// The bytes that are left to print a definition in. A few equations can have exponentially many
// cases, so each pays as it's made, for part of its text. size.stet says how this count
// differs from the others.
pub data Room { bytes: Size }
pub data OutOfRoom {}

fn Room.spend(edit self, bytes: Size) {
  if bytes > @bytes { fail OutOfRoom {} }
  @bytes -= bytes
}

// What an equation still asks. It lists only the slots that have to hold a certain node, so it
// doesn't grow as other equations' nodes are split.
data Row { equation: Size, demands: Frozen<List<Demand>> }
data Demand { slot: Slot, constructor: ConstructorId, fields: Frozen<List<Pattern>> }

spec fn meets(trees: [Tree], demands: [Demand]) -> Bool {
  every demand in demands {
    trees.get(demand.slot) is some(tree)
      and tree.constructor == demand.constructor
      and all_match(demand.fields, tree.fields)
  }
}

spec fn Row.looks_at(self, slot: Int) -> Bool {
  any demand in @demands { demand.slot == slot }
}

// Whether each demand is on one of the first `width` slots, and no slot has two.
spec fn fit(demands: [Demand], width: Int) -> Bool {
  every demand in demands {
    demand.slot < width and every other in demands { other.slot != demand.slot or other == demand }
  }
}

spec fn all_fit(rows: [Row], width: Int) -> Bool {
  every row in rows { fit(row.demands, width) }
}

// Whether a decision picks this equation, when its slots hold these trees.
spec fn picks(decision: Decision, trees: [Tree], equation: Size) -> Bool {
  match decision {
    :equation(number) => number == equation
    :split(split) => {
      tree = trees.get(split.slot) else return false
      any branch in split.branches {
        has_shape(tree, branch.constructor, branch.field_names.size)
          and picks(branch.decision, trees + tree.fields, equation)
      }
    }
  }
}

spec fn has_shape(tree: Tree, constructor: ConstructorId, arity: Int) -> Bool {
  tree.constructor == constructor and tree.fields.size == arity
}

spec fn picks_first_match(decision: Decision, function: Function) -> Bool {
  every trees: [Tree] {
    every equation: Size {
      if trees.size == function.parameters.size and picks(decision, trees, equation) {
        first_equation(function, trees) == equation
      }
    }
  }
}

spec fn first_match(rows: [Row], trees: [Tree]) -> Size? {
  at = try rows.find_where(row => meets(trees, row.demands))
  rows[at].equation
}

spec fn follows(decision: Decision, rows: [Row], width: Int) -> Bool {
  every trees: [Tree] {
    every equation: Size {
      if trees.size == width and picks(decision, trees, equation) {
        first_match(rows, trees) == equation
      }
    }
  }
}

spec fn branch_follows(branch: Branch, rows: [Row], width: Int, slot: Slot) -> Bool {
  every trees: [Tree] {
    every equation: Size {
      if slot < trees.size
          and trees.size == width
          and has_shape(trees[slot], branch.constructor, branch.field_names.size)
          and picks(branch.decision, trees + trees[slot].fields, equation) {
        first_match(rows, trees) == equation
      }
    }
  }
}

pub spec fn is_node_of(schema: Schema, tree: Tree, subject: TypeId) -> Bool {
  schema.constructors.get(Int(tree.constructor)) is some(constructor)
    and constructor.owner == subject
    and tree.fields.size == constructor.fields.size
}

// The equation that a decision arrives at, by taking the branch for each node that it looks at.
pub spec fn picked(schema: Schema, decision: Decision, trees: [Tree]) -> Size? {
  match decision {
    :equation(number) => number
    :split(split) => {
      tree = try trees.get(split.slot)
      if not is_node_of(schema, tree, split.subject) { return none }
      at = try split.branches.find_where(branch => branch.constructor == tree.constructor)
      if split.branches[at].field_names.size != tree.fields.size { return none }
      picked(schema, split.branches[at].decision, trees + tree.fields)
    }
  }
}

// Whether all arguments of the right types match some equation, and the decision picks the first.
pub spec fn decides(schema: Schema, decision: Decision, function: Function) -> Bool {
  opaque
  every trees: [Tree] {
    if have_types(schema, trees, function.parameters) {
      picked(schema, decision, trees) is some(number) and first_equation(function, trees) == number
    }
  }
}

// Whether a split is of the type that its slot has.
pub spec fn Split.fits(self, types: [Type]) -> Bool {
  types.get(@slot) is some(:applied(head, _)) and head == @subject
}

pub spec fn Split.names_each_field(self, schema: Schema) -> Bool {
  every branch in @branches {
    schema.constructors.get(Int(branch.constructor)) is some(constructor)
      and branch.field_names.size == constructor.fields.size
  }
}

// Whether these patterns are well typed, and nothing that matches them matches an equation.
pub spec fn is_uncovered(schema: Schema, function: Function, patterns: [Pattern]) -> Bool {
  patterns_fit(schema, patterns, function.parameters, []) and every trees: [Tree] {
    if all_match(patterns, trees) { first_equation(function, trees) is none }
  }
}

// Whether each split has a branch for every constructor of its slot's type.
spec fn is_complete(schema: Schema, decision: Decision, types: [Type]) -> Bool {
  :split(split) = decision else return true
  subject = schema.types.get(Int(split.subject)) else return false
  some(:applied(head, arguments)) = types.get(split.slot) else return false
  head == split.subject
    and split.branches.size == subject.constructors.size
    and every at, branch in split.branches {
      branch.constructor == subject.constructors[at]
        and schema.constructors.get(Int(branch.constructor)) is some(constructor)
        and branch.field_names.size == constructor.fields.size
        and is_complete(
          schema,
          branch.decision,
          types + all_substituted(constructor.fields, arguments),
        )
    }
}

proof fn a_complete_decision_picks(
  schema: Schema,
  decision: Decision,
  types: [Type],
  trees: [Tree],
) {
  require is_complete(schema, decision, types), have_types(schema, trees, types)
  claim picked(schema, decision, trees) is some(number) and picks(decision, trees, number)

  :split(split) = decision else return
  tree = trees[split.slot]
  at = split.branches.find_where(branch => branch.constructor == tree.constructor) else return
  :applied(_, arguments) = types[split.slot] else return
  fields = all_substituted(schema.constructors[tree.constructor].fields, arguments)
  a_complete_decision_picks(
    schema,
    split.branches[at].decision,
    types + fields,
    trees + tree.fields,
  )
}

proof fn a_complete_decision_decides(schema: Schema, decision: Decision, function: Function) {
  require is_complete(schema, decision, function.parameters), picks_first_match(decision, function)
  claim decides(schema, decision, function)

  prove every trees: [Tree] {
    if have_types(schema, trees, function.parameters) {
      picked(schema, decision, trees) is some(number) and first_equation(function, trees) == number
    }
  } by {
    a_complete_decision_picks(schema, decision, function.parameters, trees)
  }
}

spec fn escapes(patterns: [Pattern], rows: [Row]) -> Bool {
  every trees: [Tree] {
    if all_match(patterns, trees) { first_match(rows, trees) is none }
  }
}

// Whether the patterns leave open each slot that no row looks at, apart from the one that's split.
spec fn asks_no_more(patterns: [Pattern], rows: [Row], split: Int) -> Bool {
  every slot, pattern in patterns {
    pattern is :wildcard or slot == split or any row in rows { row.looks_at(slot) }
  }
}

pub fn decide(schema: Schema, function: Function, edit room: Room) -> Decision {
  claim if succeeds {
    picks_first_match(result, function) and decides(schema, result, function)
  }

  claim if fails Uncovered(missing) { is_uncovered(schema, function, missing.patterns) }

  var types = copy function.parameters
  decision = decide_rows(schema, rows_of(function), edit types, 0, edit room)
  proof a_complete_decision_decides(schema, decision, function)
  decision
}

// Like `decide`, but begins with the given argument, whether or not the patterns look at it.
pub fn split_argument(
  schema: Schema,
  function: Function,
  argument: Size,
  edit room: Room,
) -> Split {
  claim if succeeds {
    result.slot == argument and picks_first_match(:split(result), function)
  }

  claim if succeeds {
    result.fits(function.parameters)
      and result.names_each_field(schema)
      and decides(schema, :split(result), function)
  }

  var types = copy function.parameters
  split = split_rows(schema, rows_of(function), edit types, argument, 0, edit room)
  proof a_complete_decision_decides(schema, :split(split), function)
  split
}

pub fn argument_names(function: Function) -> List<Text> {
  slot_names(function.equations.map(each => each.patterns[..]), 0, function.parameters.size)
}

pub fn Split.branch(self, constructor: ConstructorId) -> read Branch {
  @branches.first_where(branch => branch.constructor == constructor) else {
    panic("a split has a branch for each constructor of its type")
  }
}

// The equations that some values lead to.
fn Decision.equations(self) -> List<Size> {
  claim every number: Size { result.has(number) == leads_to(self, number) }

  match self {
    :equation(number) => [number]
    :split(split) => split.branches.flat_map(branch => branch.decision.equations())
  }
}

spec fn leads_to(decision: Decision, equation: Int) -> Bool {
  match decision {
    :equation(number) => number == equation
    :split(split) => any branch in split.branches { leads_to(branch.decision, equation) }
  }
}

// Whether no arguments of the right types have this equation as their first match.
pub spec fn is_unreachable(schema: Schema, function: Function, number: Int) -> Bool {
  every trees: [Tree] {
    if have_types(schema, trees, function.parameters) { first_equation(function, trees) != number }
  }
}

// The first of a function's equations that its decision never picks.
pub fn first_unreachable(_schema: Schema, function: Function, decision: Decision) -> Size? {
  proved require decides(_schema, decision, function)
  claim if result is some(number) {
    number < function.equations.size and is_unreachable(_schema, function, number)
  }

  used = Set.of(decision.equations())
  prove every trees: [Tree] {
    if picked(_schema, decision, trees) is some(number) { leads_to(decision, number) }
  } by {
    what_is_picked_is_a_leaf(_schema, decision, trees)
  }

  for number in 0..function.equations.size {
    if not used.has(number) { return number }
  }

  none
}

proof fn what_is_picked_is_a_leaf(schema: Schema, decision: Decision, trees: [Tree]) {
  claim if picked(schema, decision, trees) is some(number) { leads_to(decision, number) }

  :split(split) = decision else return
  tree = trees.get(split.slot) else return
  at = split.branches.find_where(branch => branch.constructor == tree.constructor) else return
  what_is_picked_is_a_leaf(schema, split.branches[at].decision, trees + tree.fields)
}

fn rows_of(function: Function) -> List<Row> {
  claim all_fit(result, function.parameters.size)
  claim every trees: [Tree] {
    if trees.size == function.parameters.size {
      first_match(result, trees) == first_equation(function, trees)
    }
  }

  List.filled_by(function.equations.size, equation => {
    patterns = function.equations[equation].patterns
    Row { equation, demands: Frozen.of(demands_of(patterns, 0, function.parameters.size)) }
  })
}

// What some patterns ask of the `count` slots from `first` on.
fn demands_of(patterns: [Pattern], first: Slot, count: Size) -> List<Demand> {
  require patterns.size == count
  claim fit(result, first + count) and every demand in result { demand.slot >= first }
  claim every before: [Tree] {
    every own: [Tree] {
      if before.size == first and own.size == count {
        meets(before + own, result) == all_match(patterns, own)
      }
    }
  }

  var demands = List<Demand>()
  for offset, pattern in patterns {
    invariant every before: [Tree] {
      every own: [Tree] {
        if before.size == first and own.size == count {
          meets(before + own, demands) == every at in 0..offset { matches(patterns[at], own[at]) }
        }
      }
    }

    if pattern is :node(constructor, fields) {
      demands.push(Demand { slot: first + offset, constructor, fields })
    }
  }

  demands
}

// `types` has the type of each slot, in one list for all the levels, since a copy at each would
// multiply the memory. `depth` counts the folds that the cases are nested in, apart
// from that of a recursive group.
fn decide_rows(
  schema: Schema,
  take rows: List<Row>,
  edit types: List<Type>,
  depth: Size,
  edit room: Room,
) -> Decision {
  proved require all_fit(rows, types.size)
  claim if succeeds or fails Uncovered(_) { types == old types }
  claim if succeeds {
    follows(result, old rows, types.size) and is_complete(schema, result, types)
  }

  claim if fails Uncovered(missing) {
    patterns_fit(schema, missing.patterns, types, [])
      and escapes(missing.patterns, old rows)
      and asks_no_more(missing.patterns, old rows, -1)
  }

  first = rows.first() else fail Uncovered { patterns: wildcards(types.size) }
  demand = first.demands.first() else return :equation(first.equation)
  slot = demand.slot
  :split(split_rows(schema, rows, edit types, slot, depth + 1, edit room))
}

fn split_rows(
  schema: Schema,
  take rows: List<Row>,
  edit types: List<Type>,
  slot: Slot,
  depth: Size,
  edit room: Room,
) -> Split {
  proved require all_fit(rows, types.size)
  claim if succeeds or fails Uncovered(_) { types == old types }
  claim if succeeds {
    result.slot == slot and follows(:split(result), old rows, types.size)
  }

  claim if succeeds { is_complete(schema, :split(result), types) }
  claim if fails Uncovered(missing) {
    patterns_fit(schema, missing.patterns, types, [])
      and escapes(missing.patterns, old rows)
      and asks_no_more(missing.patterns, old rows, slot)
  }

  :applied(subject, arguments) =
    copy types[slot] else panic("no pattern looks inside a type variable")

  // A fold has a line for its name, its subject and each handler, and indents by four spaces.
  room.spend((2 + subject.constructors.size) * 4 * depth)
  var branches = List<Branch>()
  for at, constructor in subject.constructors {
    invariant all_fit(rows, types.size) and every row in rows { (old rows).has(row) }
    invariant every trees: [Tree] {
      if trees.get(slot) is some(tree)
          and not schema.types[subject].constructors[..at].has(tree.constructor) {
        first_match(rows, trees) == first_match(old rows, trees)
      }
    }

    fields = instances(constructor.fields, arguments)
    branches.push(
      branch_for(schema, edit rows, edit types, slot, constructor, fields, depth, edit room)
    )
  }

  Split { slot, subject, branches }
}

fn branch_for(
  schema: Schema,
  edit rows: List<Row>,
  edit types: List<Type>,
  slot: Slot,
  constructor: ConstructorId,
  field_types: [Type],
  depth: Size,
  edit room: Room,
) -> Branch {
  proved require all_fit(rows, types.size)
  claim if succeeds or fails Uncovered(_) { types == old types }
  proved require schema.constructors.get(Int(constructor)) is some(each)
    and types.get(slot) is some(:applied(head, arguments))
    and head == each.owner
    and field_types == all_substituted(each.fields, arguments)
  claim if succeeds { branch_follows(result, old rows, types.size, slot) }
  claim if succeeds {
    result.constructor == constructor
      and result.field_names.size == field_types.size
      and is_complete(schema, result.decision, types + field_types)
  }

  claim if fails Uncovered(missing) {
    patterns_fit(schema, missing.patterns, types, [])
      and escapes(missing.patterns, old rows)
      and asks_no_more(missing.patterns, old rows, slot)
  }

  claim if fails Uncovered(missing) {
    missing.patterns.get(slot) is some(:node(asked, _)) and asked == constructor
  }

  claim every row in rows { (old rows).has(row) }
  claim every trees: [Tree] {
    if trees.get(slot) is some(tree) and tree.constructor != constructor {
      first_match(rows, trees) == first_match(old rows, trees)
    }
  }

  arity = constructor.fields.size
  written = rows.filter_map(row => row.fields_at(slot, constructor))
  field_names = slot_names(written, types.size, arity)

  // A recursive group's fold has a line for each member's case, but only one member's names.
  room.spend("(on_ :=)".size)
  if depth > 0 { room.spend(field_names.sum(name => " ".size + name.size)) }

  remaining = narrowed_rows(rows, slot, constructor, types.size, arity)

  // No other branch needs the rows that ask for this node, and keeping them at each level of a deep
  // pattern would multiply the memory.
  if not written.is_empty() {
    rows = rows.filter(row => row.fields_at(slot, constructor) is none)
  }

  width = types.size
  types.extend(field_types)
  decision = decide_rows(schema, remaining, edit types, depth, edit room) catch Uncovered(inner) {
    types.truncate(width)
    var patterns = copy inner.patterns
    fields = patterns.split_off(width)
    patterns[slot] = :node(constructor, Frozen.of(fields))

    // That overwrote nothing, since a slot isn't split twice.
    prove inner.patterns[slot] is :wildcard

    fail Uncovered { patterns }
  }

  types.truncate(width)
  Branch { constructor, field_names, decision }
}

// The node's `arity` fields become the slots from `width` on.
fn narrowed_rows(
  rows: [Row],
  slot: Slot,
  constructor: ConstructorId,
  width: Size,
  arity: Size,
) -> List<Row> {
  proved require all_fit(rows, width) and slot < width
  claim all_fit(result, width + arity)
  claim every trees: [Tree] {
    if trees.size == width and has_shape(trees[slot], constructor, arity) {
      first_match(result, trees + trees[slot].fields) == first_match(rows, trees)
    }
  }

  claim every row in result {
    any before in rows { asks_less(row, before, slot, width) }
  }

  var remaining = List<Row>()
  for row in rows {
    remaining.push(row.narrowed(slot, constructor, width, arity) else continue)

    // A first row that asks for nothing wins, however many come after it.
    if remaining[0].demands.is_empty() { break }
  }

  remaining
}

// Whether a narrowed row leaves open the slot that was split, and those that were open before.
spec fn asks_less(row: Row, before: Row, split: Slot, width: Size) -> Bool {
  every demand in row.demands {
    demand.slot != split and (demand.slot >= width or before.looks_at(demand.slot))
  }
}

// What's left to ask once a slot's constructor is known, or none if the row asks for another.
fn Row.narrowed(self, slot: Slot, constructor: ConstructorId, width: Size, arity: Size) -> Row? {
  proved require fit(@demands, width) and slot < width
  claim if result is some(row) {
    row.equation == @equation
      and asks_less(row, self, slot, width)
      and fit(row.demands, width + arity)
  }

  claim every trees: [Tree] {
    if trees.size == width and has_shape(trees[slot], constructor, arity) {
      meets(trees, @demands)
        == (result is some(row) and meets(trees + trees[slot].fields, row.demands))
    }
  }

  demand = @demands.first_where(each => each.slot == slot) else return self
  if demand.constructor != constructor { return none }
  others = @demands.filter(each => each.slot != slot)
  Row { equation: @equation, demands: Frozen.of(others + demands_of(demand.fields, width, arity)) }
}

// The patterns that a row has for a node's fields, if it asks for that node.
fn Row.fields_at(self, slot: Slot, constructor: ConstructorId) -> [Pattern]? {
  demand = try @demands.first_where(each => each.slot == slot and each.constructor == constructor)
  demand.fields.value[..]
}

fn wildcards(count: Size) -> List<Pattern> { List.filled(count, Pattern.wildcard) }

// Names each slot as the user first did, so that the translation reads like the equations.
fn slot_names(written: [[Pattern]], first: Slot, count: Size) -> List<Text> {
  claim result.size == count

  List.filled_by(count, offset => {
    for patterns in written {
      if patterns[offset] is :variable(variable) { return variable.name }
    }

    "x{first + offset + 1}"
  })
}
