// Translates accepted functions into core definitions.
//
// A recursive group becomes one fold over its shrinking arguments. The fold's result for a node is
// a function of the other arguments, which are said to be carried, so a recursive call becomes the
// result for a child, applied to whatever the call passes for those. If several members recur on
// one type, its result is a record, with an entry for each.
part translate_proof

import ./acceptance { Member, Plan, are_sound, is_planned }
import ./cases { Branch, Decision, Slot, Split }
import ./core {
  Definition, Entry, EntryType, Fold, Handler, Level, Parameter, Term, TermType, avoids,
}
import ./core_meaning {
  Core, Operand, Request, answer, answers, answers_are_each_ones, by_folds, child_results, folded,
  operands_of,
}
import ./families { Kind, Position }
import ./groups { calls }
import ./kernel { Library }
import ./meaning {
  Limit, Tree, all_match, bound_by, by_equations, first_equation, pattern_weight, value_of,
  values_of,
}
import ./parts { a_field_has_its_value, has_at, is_field, repeated_fields }
import ./program { Call, Equation, Expression, FunctionId, Pattern, Program, Variable }
import ./schema { ConstructorId, FamilyId }
import ./types { Type }
import ./typing { are_numbered, is_well_typed }

// Whether a function's definition in the core gives every value that its equations do.
pub spec fn agrees(program: Program, library: Library, id: FunctionId, limit: Int) -> Bool {
  function = program.functions.get(Int(id)) else return false
  every arguments: [Tree] {
    if by_equations(program, id, arguments, limit) is some(value) {
      by_folds(Core { schema: program.schema, library }, function.name, arguments, limit) == value
    }
  }
}

pub spec fn is_named(program: Program, id: FunctionId, name: Str) -> Bool {
  program.functions.get(Int(id)) is some(function) and function.name == name
}

// Translates every plan, and has the kernel check each definition.
pub fn library(program: Program, plans: [Plan]) -> Library {
  proved require is_well_typed(program) and are_sound(program, plans)

  // Whatever value an accepted function's equations give, its definition gives it too.
  claim every id: FunctionId {
    every limit: Limit {
      if is_planned(plans, id) { agrees(program, result, id, limit.depth) }
    }
  }

  // Just the accepted functions are defined.
  claim every id: FunctionId {
    if is_planned(plans, id) {
      program.functions.get(Int(id)) is some(function) and result.definitions.has(function.name)
    }
  }

  claim every name, _ in result.definitions {
    any id: FunctionId { is_planned(plans, id) and is_named(program, id, name) }
  }

  var checked = Library()
  for plan in plans { admit_plan(edit checked, program, plan) }

  proof the_library_agrees(program, plans, checked)
  checked
}

fn admit_plan(edit checked: Library, program: Program, plan: Plan) {
  proved require is_well_typed(program) and plan.is_sound(program)
  claim has_plan(checked, program, plan) and keeps(checked, old checked)
  claim every name, _ in checked.definitions {
    (old checked).definitions.has(name)
      or any id: FunctionId { plan.has(id) and is_named(program, id, name) }
  }

  made = definitions(program, plan)
  for definition in made {
    invariant keeps(checked, old checked)

    checked.admit(program.schema, definition) catch _ { panic("the kernel rejected a translation") }
  }
}

fn definitions(program: Program, plan: Plan) -> List<Definition> {
  proved require is_well_typed(program) and plan.is_sound(program)

  // No definition that's made from a recursive group calls itself, or another of them.
  claim if plan is :recursive(group) {
    result.size == group.size and every caller in result {
      every callee in result { avoids(caller.body, callee.name) }
    }
  }

  claim result.size == ids_of(plan).size
    and every at, id in ids_of(plan) { defines(result[at], program, plan, id) }

  match plan {
    :plain(id, decision) => [Translator { program, group: [] }.plain_definition(id, decision)]
    :recursive(group) =>
      group.map(member => Translator { program, group }.recursive_definition(member))
  }
}

// An example has no variables, and its calls are never recursive.
pub fn example(program: Program, expression: Expression) -> Term {
  match expression {
    :variable(_) | :named(_, _) => panic("an example has no variables, and no `let`")
    :numeral(numeral) => :numeral(numeral)
    :node(id, fields) => :node(id, Frozen.of(fields.map(field => example(program, field))))
    :call(call) => {
      :call(call.callee.name, Frozen.of(call.arguments.map(each => example(program, each))))
    }
  }
}

// `group` is empty for a function that doesn't recur.
type Translator { program: read Program, group: [Member] }

// What's in hand at one point of a function's decision tree.
type Scope {
  function: FunctionId,
  result: Type,
  depth: Level,  // the number of core variables
  slots: List<Term>,
  first_fields: Map<Slot, Slot> = Map(),          // for each slot that has been split
  child_results: Map<Size, ChildResult> = Map(),  // by their fields in the shrinking argument
}

// The variable with the fold's result for a child, whose type has this position in the family.
data ChildResult { level: Level, position: Position }

// What the right side of an equation can refer to.
type Bindings { patterns: [Pattern], variables: List<Term>, scope: read Scope }

// Whether a term calls no member of the group.
spec fn Translator.is_free(self, term: Term) -> Bool {
  every member in @group { avoids(term, member.name) }
}

spec fn Translator.are_free(self, terms: [Term]) -> Bool {
  every term in terms { @is_free(term) }
}

fn Translator.plain_definition(self, id: FunctionId, decision: Decision) -> Definition {
  proved require @group.is_empty()
    and is_well_typed(@program)
    and Plan.plain(id, decision).is_sound(@program)
  claim result.name == @program.functions[id].name
  claim every use: Use {
    if callees_agree(@program, use.library, id, use.limit) { is_right(result, @program, id, use) }
  }

  arity = id.parameters.size
  scope = Scope { function: id, result: id.result, depth: arity, slots: variables(0, arity) }
  body = @decision(decision, scope)
  definition = Definition {
    name: id.name,
    variables: id.variables,
    parameters: @parameters(id, id.parameters),
    result: id.result,
    body,
  }

  proof a_plain_definition_is_right(self, scope, decision, definition)
  definition
}

fn Translator.recursive_definition(self, member: Member) -> Definition {
  claim result.name == member.name and @is_free(result.body)
  claim every use: Use {
    if @is_ready(use) and @group.has(member) { is_right(result, @program, member.id, use) }
  }

  id = member.id
  arity = id.parameters.size
  over = member.place.positions[0]
  fold = @group_fold(member.place.family, over, arity)
  spec group_fold = fold
  arguments = variables(0, arity)
  whole = fold.applied_to(:variable(member.split.slot))
  body = @use_result(whole, over, member, carried(member, arguments))
  held = member.place.all_shared(id.parameters)
  parameters = List.filled_by(arity, at => Parameter { name: "arg{at + 1}", held: held[at] })
  definition = Definition {
    name: member.name,
    variables: member.place.variable_names(id.variables),
    parameters,
    result: member.place.shared(id.result),
    body,
  }

  proof a_recursive_definition_is_right(self, member, group_fold, arguments, definition)
  definition
}

// The types that a group recurs on are all in one family, so one list of handlers serves for all.
fn Translator.group_fold(self, family: FamilyId, over: Position, depth: Level) -> Fold {
  claim every handler in result.handlers { @is_free(handler.body) }
  claim result.family == family and result.over == over and @is_group_fold(result, depth)

  var handlers = List<Handler>()
  for kind in family.kinds { handlers.push(@group_handler(kind, depth)) }
  results = List.filled_by(family.types.size, position => @result_type(position))
  Fold { family, over, results, handlers }
}

fn Translator.members_on(self, subject: Position) -> List<Size> {
  claim @are_members_on(subject, result)

  var positions = List<Size>()
  for at, member in @group {
    if member.is_on(subject) { positions.push(at) }
  }

  positions
}

fn Translator.is_shared(self, subject: Position) -> Bool {
  claim result == (@group.count(member => member.is_on(subject)) > 1)

  first = @group.find_where(member => member.is_on(subject)) else return false
  @group[first + 1..].any(member => member.is_on(subject))
}

fn Translator.result_type(self, subject: Position) -> TermType {
  entries = @members_on(subject).map(at => {
    Member { id, place, .. } = @group[at]
    others = carried(@group[at], place.all_shared(id.parameters))
    returned = place.shared(id.result)
    held = if others.is_empty() {
      TermType.tree(returned)
    } else {
      TermType.function(others, returned)
    }

    EntryType { label: id.name, held }
  })

  if entries is [only] { only.held } else { :record(Frozen.of(entries)) }
}

fn Translator.group_handler(self, kind: Kind, depth: Level) -> Handler {
  proved require @knows(kind)
  claim @is_free(result.body)
  claim @handles(result, kind, depth)

  members = @members_on(kind.owner)
  first = members.first() else return unused_handler(kind)
  fields = @group[first].split.branch(kind.constructor).field_names
  results = kind.children.map(child => "rec_{fields[child.field]}")

  var entries = List<Entry>()
  for at in members {
    entries.push(Entry { label: @group[at].name, term: @member_result(@group[at], kind, depth) })
  }

  spec listed = entries
  handler = Handler {
    names: fields + results,
    body: if entries is [only] { only.term } else { :record(Frozen.of(entries)) },
  }

  proof a_record_handles(self, kind, depth, members, listed, handler)
  handler
}

// One member's result for one kind of node. `depth` is that outside the handler.
fn Translator.member_result(self, member: Member, kind: Kind, depth: Level) -> Term {
  claim @is_free(result)
  claim every visit: Visit { @delivers(visit, member, kind, depth, result, none) }

  field_count = kind.fields.size
  children = kind.children
  others = carried(member, @parameters(member.id, member.place.all_shared(member.id.parameters)))

  // The handler isn't given the node itself, so an equation that names it gets it rebuilt.
  var arguments = variables(depth + field_count + children.size, others.size)
  node = Term.node(kind.constructor, Frozen.of(variables(depth, field_count)))
  arguments.insert(member.split.slot, node)

  outside = Scope {
    function: member.id,
    result: member.place.shared(member.id.result),
    depth,
    slots: arguments,
  }

  var scope = outside.inside(member.split.slot, field_count, children.size)
  for offset, child in children {
    invariant scope.has_results_from(depth + field_count, children)

    level = depth + field_count + offset
    scope.child_results[child.field] = ChildResult { level, position: child.position }
  }

  scope.depth += others.size

  branch = member.split.branch(kind.constructor)
  body = @decision(branch.decision, scope)
  proof a_member_delivers(self, member, kind, branch, depth, scope, others, body)
  if others.is_empty() { body } else { :lambda(others, Frozen.of(body)) }
}

// Gets a member's value from the fold's result for its shrinking argument, at `position`.
fn Translator.use_result(
  self,
  take whole: Term,
  position: Position,
  member: Member,
  take others: List<Term>,
) -> Term {
  claim if @is_free(old whole) and @are_free(old others) { @is_free(result) }
  claim every run: Run { @asks(run, result, whole, position, member, others) }

  own = if @is_shared(position) { Term.select(Frozen.of(whole), member.name) } else { whole }
  if others.is_empty() { own } else { :apply(Frozen.of(own), Frozen.of(others)) }
}

fn Translator.parameters(self, id: FunctionId, held: [Type]) -> List<Parameter> {
  names = cases.argument_names(@program.functions[id])
  List.filled_by(names.size, at => Parameter { name: names[at], held: held[at] })
}

fn Translator.decision(self, decision: Decision, scope: Scope) -> Term {
  claim if @are_free(scope.slots) { @is_free(result) }
  claim every run: Run { @follows(run, scope, decision, result) }

  match decision {
    :split(split) => @case_fold(split, scope)
    :equation(number) => {
      equation = scope.function.equations[number]
      var bound = List<Term>()
      scope.bind(equation.patterns, 0, edit bound)
      bindings = Bindings { patterns: equation.patterns, variables: bound, scope }
      term = @expression(equation.body, bindings)
      proof an_equation_is_followed(self, bindings, number, equation, term)
      term
    }
  }
}

// The core has no `case`, so a split is a fold that ignores the results for the children.
fn Translator.case_fold(self, split: Split, scope: Scope) -> Term {
  claim if @are_free(scope.slots) { @is_free(result) }
  claim every run: Run { @follows(run, scope, :split(split), result) }

  (family, over) = @program.schema.home_of(split.subject)
  results = List.filled_by(family.types.size, position => {
    if position == over { TermType.tree(scope.result) } else { TermType.record(Frozen.of([])) }
  })

  var handlers = List<Handler>()
  for kind in family.kinds {
    is_used = kind.owner == over
    handlers.push(if is_used { @case_handler(split, kind, scope) } else { unused_handler(kind) })
  }

  subject = scope.slots[split.slot]
  fold = Fold { family, over, results, handlers }
  proof a_split_is_followed(self, scope, split, fold)
  fold.applied_to(subject)
}

fn Translator.case_handler(self, split: Split, kind: Kind, scope: Scope) -> Handler {
  proved require @knows(kind)
  claim if @are_free(scope.slots) { @is_free(result.body) }
  claim every run: Run {
    every fold: Fold { @handles_case(run, fold, scope, split, kind, result) }
  }

  children = kind.children.size
  branch = split.branch(kind.constructor)
  inner = scope.inside(split.slot, kind.fields.size, children)
  handler = Handler {
    names: branch.field_names + ignored(children),
    body: @decision(branch.decision, inner),
  }

  proof a_case_is_handled(self, scope, inner, split, kind, branch, handler)
  handler
}

// A fold needs handlers even for the types of its family that nothing is asked of.
fn unused_handler(kind: Kind) -> Handler {
  count = kind.fields.size + kind.children.size
  Handler { names: ignored(count), body: :record(Frozen.of([])) }
}

fn Translator.expression(self, expression: Expression, bindings: Bindings) -> Term {
  claim if @are_free(bindings.variables) { @is_free(result) }

  claim every run: Run { @translates(run, bindings, expression, result) }

  match expression {
    :variable(variable) => {
      proof a_variable_is_translated(self, bindings, variable)
      bindings.variables[variable.position]
    }
    :numeral(numeral) => :numeral(numeral)
    :node(constructor, fields) => {
      terms = @expressions(fields, bindings)
      proof a_node_is_translated(self, bindings, constructor, fields, terms)
      :node(constructor, Frozen.of(terms))
    }
    :call(call) => @call(call, bindings)
    :named(number, value) => :named(number, Frozen.of(@expression(value, bindings)))
  }
}

fn Translator.expressions(self, expressions: [Expression], bindings: Bindings) -> List<Term> {
  claim if @are_free(bindings.variables) { @are_free(result) }
  claim result.size == expressions.size
  claim every run: Run { @translates_all(run, bindings, expressions, result) }

  var terms = List<Term>()
  for expression in expressions { terms.push(@expression(expression, bindings)) }
  terms
}

fn Translator.call(self, call: Call, bindings: Bindings) -> Term {
  claim if @are_free(bindings.variables) { @is_free(result) }
  claim every run: Run { @translates(run, bindings, :call(call), result) }

  name = call.callee.name
  arguments = @expressions(call.arguments, bindings)
  callee = @member_named(name) else return :call(name, Frozen.of(arguments))

  found = @child_result(call, callee, bindings)
  term = @use_result(:variable(found.level), found.position, callee, carried(callee, arguments))
  proof a_recursive_call_is_translated(self, bindings, call, callee, arguments, found, term)
  term
}

// The variable with the result for the child that a recursive call is on.
fn Translator.child_result(self, call: Call, callee: Member, bindings: Bindings) -> ChildResult {
  claim every run: Run {
    call.arguments.get(callee.split.slot) is some(part)
      and @is_result_of(run, bindings, part, result)
  }

  claim callee.is_on(result.position)

  caller = @member_named(bindings.scope.function.name) else panic("only a member calls a member")
  whole = bindings.patterns[caller.split.slot]
  part = call.arguments[callee.split.slot]
  for field in repeated_fields(whole, part) {
    if bindings.scope.child_results.get(field) is some(found) and callee.is_on(found.position) {
      proof a_part_has_its_result(self, bindings, caller, part, field)
      return found
    }
  }

  panic("an accepted call is on a child of its callee's type")
}

fn Translator.member_named(self, name: Str) -> read Member? {
  @group.first_where(member => member.name == name)
}

// The scope in a handler for the node that's in `slot`.
fn Scope.inside(self, slot: Slot, fields: Size, children: Size) -> Scope {
  claim result.is_inside(self, slot, fields, children)

  var inner = copy self
  inner.first_fields[slot] = @slots.size
  inner.slots.append(variables(@depth, fields))
  inner.depth += fields + children
  inner
}

// Adds the term for each variable of some patterns, which match the slots from `first` on.
fn Scope.bind(self, patterns: [Pattern], first: Slot, edit bound: List<Term>) {
  claim every term in bound { (old bound).has(term) or @slots.has(term) }
  claim @terms_for(patterns, first) is some(terms) and bound == old bound + terms

  for offset, pattern in patterns {
    invariant @terms_for(patterns[..offset], first) is some(terms) and bound == old bound + terms

    match pattern {
      :wildcard => {}
      :variable(_) => bound.push(@slots[first + offset])
      :node(_, fields) => {
        first_field = @first_fields.get(first + offset) else panic("a matched node has been split")
        @bind(fields, first_field, edit bound)
      }
    }
  }
}

// Given something for each of a member's arguments, leaves out that for the one that shrinks.
fn carried<T: Copy + Owned>(member: Member, items: [T]) -> List<T> {
  items[..member.split.slot] + items[member.split.slot + 1..]
}

fn variables(first: Level, count: Size) -> List<Term> {
  List.filled_by(count, offset => Term.variable(first + offset))
}

fn ignored(count: Size) -> List<Text> { List<Text>.filled(count, "_") }
