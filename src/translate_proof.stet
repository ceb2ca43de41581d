// Why a translation gives the values of its equations. The claims in translate.stet say what each
// piece of a translation does in any run, and the lemmas here put the pieces together.
//
// A recursive call and the result for a child each use up one level of `limit`, so the two sides
// keep in step, and the proof goes by induction on that.
part of translate

// One application of an equation, seen from a point of its function's decision tree.
spec data Run {
  library: Library,
  limit: Int,
  arguments: List<Tree>,
  equation: Int,
  value: Tree,
  slots: List<Tree>,        // the trees that the decision has in hand
  operands: List<Operand>,  // what the core's variables stand for
}

spec fn Translator.core(self, library: Library) -> Core {
  Core { schema: @program.schema, library }
}

spec fn Translator.gives(self, run: Run, term: Term, tree: Tree) -> Bool {
  answer(@core(run.library), term, run.operands, Request {}, run.limit) == tree
}

spec fn Translator.is_sound(self) -> Bool {
  is_well_typed(@program) and every i, member in @group {
    member.is_sound(@program)
      and member.place.family == @group[0].place.family
      and every j in 0..i { @group[j].id != member.id }
  }
}

// Whether the functions that one calls are right, when calls nest no deeper than the limit.
spec fn callees_agree(program: Program, library: Library, id: FunctionId, limit: Int) -> Bool {
  every callee: FunctionId {
    every lower in 0..limit + 1 {
      if calls(program, id, callee) { agrees(program, library, callee, lower) }
    }
  }
}

spec fn Translator.knows(self, kind: Kind) -> Bool {
  @program.schema.constructors.get(Int(kind.constructor)) is some(constructor)
    and constructor.fields.size == kind.fields.size
}

// ## What's in scope

spec fn is_variable_for(term: Term, operands: [Operand], tree: Tree) -> Bool {
  term is :variable(level) and operands.get(level) is some(:tree(held)) and held == tree
}

// Whether a term is a variable for this tree, or rebuilds it from variables for its fields.
spec fn reads(term: Term, operands: [Operand], tree: Tree) -> Bool {
  :node(constructor, fields) = term else return is_variable_for(term, operands, tree)
  tree.constructor == constructor
    and tree.fields.size == fields.value.size
    and every at in 0..tree.fields.size {
      is_variable_for(fields.value[at], operands, tree.fields[at])
    }
}

spec fn all_read(terms: [Term], operands: [Operand], trees: [Tree]) -> Bool {
  terms.size == trees.size and every at in 0..trees.size { reads(terms[at], operands, trees[at]) }
}

proof fn reading_gives(translator: Translator, run: Run, term: Term, tree: Tree) {
  claim if reads(term, run.operands, tree) { translator.gives(run, term, tree) }

  if not reads(term, run.operands, tree) { return }
  :node(_, fields) = term else return
  answers_are_each_ones(
    translator.core(run.library),
    fields.value,
    run.operands,
    run.limit,
    tree.fields,
  )
}

// Whether the slots hold these trees, and the fields of each split one are where the scope says.
spec fn Scope.holds(self, run: Run) -> Bool {
  all_read(@slots, run.operands, run.slots) and every slot, first in @first_fields {
    run.slots.get(slot) is some(node) and has_at(run.slots, first, node.fields)
  }
}

spec fn Translator.label(self, subject: Position, member: Member) -> Text? {
  if @group.count(each => each.is_on(subject)) > 1 { member.name } else { none }
}

spec fn others_of<T: Exact>(member: Member, items: [T]) -> [T] {
  slot = member.split.slot
  if slot < items.size { items[..slot] + items[slot + 1..] } else { items }
}

// What to ask of a fold's result, to get a member's value.
spec fn Translator.request(self, subject: Position, member: Member, arguments: [Tree]) -> Request {
  Request { label: @label(subject, member), arguments: others_of(member, arguments) }
}

// Whether a fold's result for a node has each member's value on it, whatever is carried.
spec fn Translator.serves(
  self,
  library: Library,
  fold: Fold,
  outer: [Operand],
  node: Tree,
  limit: Int,
) -> Bool {
  opaque
  every member in @group {
    every arguments: [Tree] {
      if member.is_on(fold.over)
          and arguments.get(member.split.slot) == node
          and by_equations(@program, member.id, arguments, limit + 1) is some(value) {
        folded(@core(library), fold, outer, node, @request(fold.over, member, arguments), limit)
          == value
      }
    }
  }
}

spec fn Translator.is_result_for(self, run: Run, found: ChildResult, child: Tree) -> Bool {
  run.operands.get(found.level) is some(:child_result(fold, outer, node))
    and fold.over == found.position
    and node == child
    and @serves(run.library, fold, outer, child, run.limit - 1)
}

// Whether a run applies the first equation that matches, and its callees are right.
spec fn Translator.applies(self, id: FunctionId, run: Run) -> Bool {
  @is_sound()
    and callees_agree(@program, run.library, id, run.limit)
    and by_equations(@program, id, run.arguments, run.limit + 1) == run.value
    and @program.functions.get(Int(id)) is some(function)
    and first_equation(function, run.arguments) == run.equation
}

spec fn Translator.has_results(self, scope: Scope, run: Run) -> Bool {
  every member in @group {
    every field, found in scope.child_results {
      if member.id == scope.function {
        run.arguments.get(member.split.slot) is some(node)
          and node.fields.get(field) is some(child)
          and @is_result_for(run, found, child)
      }
    }
  }
}

spec fn Translator.describes(self, scope: Scope, run: Run) -> Bool {
  @applies(scope.function, run)
    and run.operands.size == scope.depth
    and has_at(run.slots, 0, run.arguments)
    and scope.holds(run)
    and @has_results(scope, run)
}

// ## Expressions

spec fn variables_in(bindings: Bindings, run: Run) -> [Tree] {
  bound_by(bindings.patterns, run.arguments)
}

spec fn Translator.binds(self, bindings: Bindings, run: Run) -> Bool {
  @describes(bindings.scope, run)
    and are_numbered(bindings.patterns, 0)
    and all_match(bindings.patterns, run.arguments)
    and all_read(bindings.variables, run.operands, variables_in(bindings, run))
}

spec fn calls_agree(program: Program, run: Run, expression: Expression) -> Bool {
  every call: Call {
    if expression.has_call(call) { agrees(program, run.library, call.callee, run.limit) }
  }
}

// Whether a term has an expression's value, in a run that the bindings describe.
spec fn Translator.translates(
  self,
  run: Run,
  bindings: Bindings,
  expression: Expression,
  term: Term,
) -> Bool {
  value = value_of(@program, expression, variables_in(bindings, run), run.limit) else return true
  not @binds(bindings, run)
    or not calls_agree(@program, run, expression)
    or @gives(run, term, value)
}

spec fn Translator.translates_all(
  self,
  run: Run,
  bindings: Bindings,
  expressions: [Expression],
  terms: [Term],
) -> Bool {
  terms.size == expressions.size
    and every at in 0..terms.size { @translates(run, bindings, expressions[at], terms[at]) }
}

proof fn operands_have_their_values(
  translator: Translator,
  run: Run,
  bindings: Bindings,
  expressions: [Expression],
  terms: [Term],
) {
  require translator.binds(bindings, run),
    translator.translates_all(run, bindings, expressions, terms)
  require every each in expressions { calls_agree(translator.program, run, each) }

  spec variables = variables_in(bindings, run)
  claim if values_of(translator.program, expressions, variables, run.limit) is some(trees) {
    answers(translator.core(run.library), terms, run.operands, run.limit) == trees
      and trees.size == terms.size
      and every at in 0..trees.size {
        value_of(translator.program, expressions[at], variables, run.limit) == trees[at]
          and translator.gives(run, terms[at], trees[at])
      }
  }
}

proof fn a_variable_is_translated(translator: Translator, bindings: Bindings, variable: Variable) {
  claim every run: Run {
    if bindings.variables.get(variable.position) is some(term) {
      translator.translates(run, bindings, :variable(variable), term)
    }
  } by {
    value = variables_in(bindings, run)[variable.position]
    reading_gives(translator, run, bindings.variables[variable.position], value)
  }
}

proof fn a_node_is_translated(
  translator: Translator,
  bindings: Bindings,
  constructor: ConstructorId,
  fields: List<Expression>,
  terms: List<Term>,
) {
  require every run: Run { translator.translates_all(run, bindings, fields, terms) }
  claim every run: Run {
    translator.translates(
      run,
      bindings,
      :node(constructor, fields),
      :node(constructor, Frozen.of(terms)),
    )
  } by {
    operands_have_their_values(translator, run, bindings, fields, terms)
  }
}

// Whether a variable is the fold's result for the tree that's passed as this part.
spec fn Translator.is_result_of(
  self,
  run: Run,
  bindings: Bindings,
  part: Expression,
  found: ChildResult,
) -> Bool {
  not @binds(bindings, run)
    or (value_of(@program, part, variables_in(bindings, run), run.limit) is some(child)
      and @is_result_for(run, found, child))
}

proof fn a_part_has_its_result(
  translator: Translator,
  bindings: Bindings,
  caller: Member,
  part: Expression,
  field: Size,
) {
  require translator.group.has(caller)
  require translator.program.functions.get(Int(bindings.scope.function)) is some(function)
    and function.name == caller.name
  require bindings.patterns.get(caller.split.slot) is some(whole) and is_field(whole, part, field)
  claim every run: Run {
    if bindings.scope.child_results.get(field) is some(found) {
      translator.is_result_of(run, bindings, part, found)
    }
  } by {
    a_field_has_its_value(
      translator.program, bindings.patterns, run.arguments, caller.split.slot, part, field,
      run.limit,
    )
  }
}

// Whether `term` asks `whole` for a member's value, given the values of the others.
spec fn Translator.asks(
  self,
  run: Run,
  term: Term,
  whole: Term,
  subject: Position,
  member: Member,
  others: [Term],
) -> Bool {
  core = @core(run.library)
  arguments = answers(core, others, run.operands, run.limit) else return true
  answer(core, term, run.operands, Request {}, run.limit) == answer(
    core,
    whole,
    run.operands,
    Request { label: @label(subject, member), arguments },
    run.limit,
  )
}

proof fn others_have_their_values(
  translator: Translator,
  run: Run,
  member: Member,
  terms: [Term],
  trees: [Tree],
) {
  require trees.size == terms.size
  require every at in 0..trees.size { translator.gives(run, terms[at], trees[at]) }

  spec core = translator.core(run.library)
  claim answers(core, others_of(member, terms), run.operands, run.limit) == others_of(member, trees)

  answers_are_each_ones(
    core,
    others_of(member, terms),
    run.operands,
    run.limit,
    others_of(member, trees),
  )
}

// A recursive call becomes the result for the child that it's on, given its other arguments.
proof fn a_recursive_call_is_translated(
  translator: Translator,
  bindings: Bindings,
  call: Call,
  callee: Member,
  terms: [Term],
  found: ChildResult,
  term: Term,
) {
  require translator.group.has(callee),
    callee.is_on(found.position),
    callee.split.slot < terms.size,
    terms.size == call.arguments.size
  require translator.program.functions.get(Int(call.callee)) is some(function)
    and function.name == callee.name
  require every run: Run {
    translator.translates_all(run, bindings, call.arguments, terms)
      and translator.is_result_of(run, bindings, call.arguments[callee.split.slot], found)
      and translator.asks(
        run,
        term,
        :variable(found.level),
        found.position,
        callee,
        others_of(callee, terms),
      )
  }

  claim every run: Run { translator.translates(run, bindings, :call(call), term) } by {
    operands_have_their_values(translator, run, bindings, call.arguments, terms)
    if values_of(translator.program, call.arguments, variables_in(bindings, run), run.limit)
          is some(trees)
        and run.operands.get(found.level) is some(:child_result(fold, outer, child)) {
      others_have_their_values(translator, run, callee, terms, trees)
      unfold translator.serves(run.library, fold, outer, child, run.limit - 1)

      // The result for the child, given what's carried, is the callee's value one level down.
      prove folded(
        translator.core(run.library),
        fold,
        outer,
        child,
        translator.request(fold.over, callee, trees),
        run.limit - 1,
      ) == by_equations(translator.program, callee.id, trees, run.limit)
    }
  }
}

// ## Decisions

// Whether a term has the equation's value, in a run that a decision leads to that equation.
spec fn Translator.follows(self, run: Run, scope: Scope, decision: Decision, term: Term) -> Bool {
  not @describes(scope, run)
    or cases.picked(@program.schema, decision, run.slots) != run.equation
    or @gives(run, term, run.value)
}

// The terms for the variables of some patterns, which match the slots from `first` on.
spec fn Scope.terms_for(self, patterns: [Pattern], first: Int) -> [Term]? {
  decreases patterns.sum(each => pattern_weight(each))

  if patterns.size == 0 { return [] }
  last = patterns.size - 1
  before = try @terms_for(patterns[..last], first)
  match patterns[last] {
    :wildcard => before
    :variable(_) => before + [try @slots.get(first + last)]
    :node(_, fields) => before + try @terms_for(fields, try @first_fields.get(first + last))
  }
}

proof fn bound_terms_read(scope: Scope, run: Run, patterns: [Pattern], first: Int, trees: [Tree]) {
  require scope.holds(run), all_match(patterns, trees), has_at(run.slots, first, trees)
  decreases patterns.sum(each => pattern_weight(each))
  claim if scope.terms_for(patterns, first) is some(terms) {
    all_read(terms, run.operands, bound_by(patterns, trees))
  }

  if patterns.size == 0 { return }
  last = patterns.size - 1
  bound_terms_read(scope, run, patterns[..last], first, trees[..last])
  :node(_, fields) = patterns[last] else return
  first_field = scope.first_fields.get(first + last) else return
  bound_terms_read(scope, run, fields, first_field, trees[last].fields)
}

proof fn an_equation_is_followed(
  translator: Translator,
  bindings: Bindings,
  number: Size,
  equation: Equation,
  term: Term,
) {
  spec scope = bindings.scope

  require translator.program.functions.get(Int(scope.function)) is some(function)
    and function.equations.get(number) == equation
  require bindings.patterns == equation.patterns,
    scope.terms_for(equation.patterns, 0) == bindings.variables
  require every run: Run { translator.translates(run, bindings, equation.body, term) }

  claim every run: Run { translator.follows(run, scope, :equation(number), term) } by {
    bound_terms_read(scope, run, equation.patterns, 0, run.arguments)
  }
}

// What a handler adds to the variables in scope.
spec fn handed(kind: Kind, fold: Fold, outer: [Operand], node: Tree) -> [Operand] {
  operands_of(node.fields) + child_results(kind, fold, outer, node)
}

// Whether a handler gives the equation's value, in a run whose split finds this constructor.
spec fn Translator.handles_case(
  self,
  run: Run,
  fold: Fold,
  scope: Scope,
  split: Split,
  kind: Kind,
  handler: Handler,
) -> Bool {
  node = run.slots.get(split.slot) else return true
  bound = handed(kind, fold, run.operands, node)
  node.constructor != kind.constructor
    or not @describes(scope, run)
    or cases.picked(@program.schema, :split(split), run.slots) != run.equation
    or (handler.names.size == bound.size
      and @gives(Run { ..run, operands: run.operands + bound }, handler.body, run.value))
}

spec fn Scope.is_inside(self, outer: Scope, slot: Slot, fields: Int, children: Int) -> Bool {
  @function == outer.function
    and @depth == outer.depth + fields + children
    and @slots.size == outer.slots.size + fields
    and outer.slots.is_prefix_of(@slots)
    and (every at in 0..fields {
      @slots[outer.slots.size + at] is :variable(level) and level == outer.depth + at
    })
    and every split, first in @first_fields {
      if split == slot { first == outer.slots.size } else { outer.first_fields.get(split) == first }
    }
}

proof fn a_case_is_handled(
  translator: Translator,
  scope: Scope,
  inner: Scope,
  split: Split,
  kind: Kind,
  branch: Branch,
  handler: Handler,
) {
  spec children = kind.children.size

  require split.branches.find_where(each => each.constructor == kind.constructor) is some(at)
    and split.branches[at] == branch
  require translator.knows(kind)
  require inner.is_inside(scope, split.slot, kind.fields.size, children)
  require identical(inner.child_results, scope.child_results)
  require handler.names.size == branch.field_names.size + children
  require every run: Run {
    translator.follows(run, inner, branch.decision, handler.body)
  }

  claim every run: Run {
    every fold: Fold {
      translator.handles_case(run, fold, scope, split, kind, handler)
    }
  } by {
    node = run.slots[split.slot]
    next = Run {
      ..run,
      slots: run.slots + node.fields,
      operands: run.operands + handed(kind, fold, run.operands, node),
    }

    prove inner.holds(next)
    prove translator.follows(next, inner, branch.decision, handler.body)
  }
}

proof fn a_split_is_followed(translator: Translator, scope: Scope, split: Split, fold: Fold) {
  require split.slot < scope.slots.size
  require translator.program.schema.family(fold.family) is some(family)
    and family.has_type_at(fold.over, split.subject)
    and fold.handlers.size == family.kinds.size
    and every at, handler in fold.handlers {
      every run: Run {
        every any_fold: Fold {
          family.kinds[at].owner != fold.over
            or translator.handles_case(run, any_fold, scope, split, family.kinds[at], handler)
        }
      }
    }

  spec term = Term.fold(Frozen.of(fold), Frozen.of(scope.slots[split.slot]))
  claim every run: Run { translator.follows(run, scope, :split(split), term) } by {
    node = run.slots[split.slot]
    reading_gives(translator, run, scope.slots[split.slot], node)
  }
}

// ## The fold for a recursive group

// A fold's visit to a node, on behalf of one member's call.
spec data Visit {
  library: Library,
  limit: Int,
  fold: Fold,
  outer: List<Operand>,
  arguments: List<Tree>,
  value: Tree,
}

// Whether the member's equations give the visit's value, and the node's children have their
// results.
spec fn Translator.is_due(self, visit: Visit, member: Member, kind: Kind, depth: Int) -> Bool {
  node = visit.arguments.get(member.split.slot) else return false
  @is_sound()
    and @group.has(member)
    and member.is_on(kind.owner)
    and node.constructor == kind.constructor
    and visit.outer.size == depth
    and callees_agree(@program, visit.library, member.id, visit.limit)
    and by_equations(@program, member.id, visit.arguments, visit.limit + 1) == visit.value
    and node.fields.size == kind.fields.size
    and every child in kind.children {
      fold = Fold { ..visit.fold, over: child.position }
      node.fields.get(child.field) is some(tree)
        and @serves(visit.library, fold, visit.outer, tree, visit.limit - 1)
    }
}

// Whether a term in a handler has the member's value, when it's selected by this label.
spec fn Translator.delivers(
  self,
  visit: Visit,
  member: Member,
  kind: Kind,
  depth: Int,
  term: Term,
  label: Text?,
) -> Bool {
  if not @is_due(visit, member, kind, depth) { return true }
  operands = visit.outer + handed(kind, visit.fold, visit.outer, visit.arguments[member.split.slot])
  request = Request { label, arguments: others_of(member, visit.arguments) }
  answer(@core(visit.library), term, operands, request, visit.limit) == visit.value
}

spec fn are_variables(terms: [Term], first: Int) -> Bool {
  every at, term in terms { term is :variable(level) and level == first + at }
}

// Whether this is the scope of a member's result for a node: the node's fields, the results for
// its children, and then the carried arguments.
spec fn Translator.is_scope_for(
  self,
  scope: Scope,
  member: Member,
  kind: Kind,
  depth: Int,
) -> Bool {
  function = @program.functions.get(Int(member.id)) else return false
  (slot, arity) = (member.split.slot, function.parameters.size)
  first_carried = depth + kind.fields.size + kind.children.size
  scope.function == member.id
    and scope.depth == first_carried + arity - 1
    and slot < arity
    and scope.slots.size == arity + kind.fields.size
    and are_variables(scope.slots[..slot], first_carried)
    and are_variables(scope.slots[slot + 1..arity], first_carried + slot)
    and are_variables(scope.slots[arity..], depth)
    and (scope.slots[slot] is :node(built, fields)
      and built == kind.constructor
      and fields.value.size == kind.fields.size
      and are_variables(fields.value, depth))
    and (every split, first in scope.first_fields { split == slot and first == arity })
    and scope.has_results_from(depth + kind.fields.size, kind.children)
}

spec fn Scope.has_results_from(self, first: Int, children: [families.Child]) -> Bool {
  every field, found in @child_results {
    children.get(found.level - first) is some(child)
      and child.field == field
      and child.position == found.position
  }
}

proof fn a_visit_begins_a_run(
  translator: Translator,
  visit: Visit,
  member: Member,
  kind: Kind,
  depth: Int,
  scope: Scope,
  run: Run,
) {
  require member.split.slot < visit.arguments.size

  spec node = visit.arguments[member.split.slot]

  require translator.is_due(visit, member, kind, depth)
  require translator.is_scope_for(scope, member, kind, depth)
  require identical(run.library, visit.library),
    run.limit == visit.limit,
    run.arguments == visit.arguments,
    run.value == visit.value
  require run.slots == visit.arguments + node.fields
  require run.operands
    == visit.outer
      + handed(kind, visit.fold, visit.outer, node)
      + operands_of(others_of(member, visit.arguments))
  require first_equation(translator.program.functions[member.id], run.arguments) == run.equation

  claim translator.describes(scope, run)

  prove cases.is_node_of(translator.program.schema, node, member.split.subject)
}

proof fn a_member_delivers(
  translator: Translator,
  member: Member,
  kind: Kind,
  branch: Branch,
  depth: Level,
  scope: Scope,
  others: List<Parameter>,
  body: Term,
) {
  require member.split.branches.find_where(each => each.constructor == kind.constructor) is some(at)
    and member.split.branches[at] == branch
  require translator.is_scope_for(scope, member, kind, depth)
  require others.size == translator.program.functions[member.id].parameters.size - 1
  require every run: Run { translator.follows(run, scope, branch.decision, body) }

  spec term = if others.size == 0 { body } else { Term.lambda(others, Frozen.of(body)) }
  claim every visit: Visit { translator.delivers(visit, member, kind, depth, term, none) } by {
    function = translator.program.functions[member.id]
    node = visit.arguments[member.split.slot]
    unfold cases.decides(translator.program.schema, :split(member.split), function)
    if first_equation(function, visit.arguments) is some(equation) {
      run = Run {
        library: visit.library,
        limit: visit.limit,
        arguments: visit.arguments,
        equation,
        value: visit.value,
        slots: visit.arguments + node.fields,
        operands: visit.outer
          + handed(kind, visit.fold, visit.outer, node)
          + operands_of(others_of(member, visit.arguments)),
      }

      a_visit_begins_a_run(translator, visit, member, kind, depth, scope, run)
      prove translator.gives(run, body, run.value)
    }
  }
}

// Whether a handler gives each member's value for a kind of node.
spec fn Translator.handles(self, handler: Handler, kind: Kind, depth: Int) -> Bool {
  opaque
  every member in @group {
    every visit: Visit {
      if @is_due(visit, member, kind, depth) {
        handler.names.size
            == handed(kind, visit.fold, visit.outer, visit.arguments[member.split.slot]).size
          and @delivers(visit, member, kind, depth, handler.body, @label(kind.owner, member))
      }
    }
  }
}

// A visit is only due on a node of the member's own type, and the member's cases name its fields.
proof fn what_is_due(translator: Translator, visit: Visit, member: Member, kind: Kind, depth: Int) {
  require translator.is_due(visit, member, kind, depth)
  claim cases.is_node_of(
    translator.program.schema,
    visit.arguments[member.split.slot],
    member.split.subject,
  )
}

proof fn a_record_handles(
  translator: Translator,
  kind: Kind,
  depth: Level,
  members: [Size],
  entries: List<Entry>,
  handler: Handler,
) {
  require translator.are_members_on(kind.owner, members), entries.size == members.size
  require every at, entry in entries {
    member = translator.group[members[at]]
    entry.label == member.name and every visit: Visit {
      translator.delivers(visit, member, kind, depth, entry.term, none)
    }
  }

  require handler.body
    == if entries.size == 1 { entries[0].term } else { Term.record(Frozen.of(entries)) }
  require handler.names.size == kind.fields.size + kind.children.size or not translator.is_sound()

  claim translator.handles(handler, kind, depth)

  prove every position, member in translator.group {
    every visit: Visit {
      if translator.is_due(visit, member, kind, depth) {
        handler.names.size
            == handed(kind, visit.fold, visit.outer, visit.arguments[member.split.slot]).size
          and translator.delivers(
            visit,
            member,
            kind,
            depth,
            handler.body,
            translator.label(kind.owner, member),
          )
      }
    }
  } by {
    what_is_due(translator, visit, member, kind, depth)
    prove members.has(position)
    if entries.find_where(entry => entry.label == member.name) is some(at) {
      prove translator.group[members[at]] == member
    }
  }
}

spec fn Translator.are_members_on(self, subject: Position, positions: [Size]) -> Bool {
  positions.size == @group.count(member => member.is_on(subject))
    and (every at in positions { at < @group.size and @group[at].is_on(subject) })
    and every at, member in @group {
      if member.is_on(subject) { positions.has(at) }
    }
}

spec fn Translator.is_group_fold(self, fold: Fold, depth: Int) -> Bool {
  family = @program.schema.family(fold.family) else return false
  fold.handlers.size == family.kinds.size
    and every at, handler in fold.handlers { @handles(handler, family.kinds[at], depth) }
}

// The induction: a node's handler is right, since the results for its children are.
proof fn the_fold_serves(
  translator: Translator,
  library: Library,
  fold: Fold,
  outer: [Operand],
  node: Tree,
  limit: Int,
) {
  spec schema = translator.program.schema

  require translator.is_sound(), translator.is_group_fold(fold, outer.size)
  require every member in translator.group { member.place.family == fold.family }
  require every member in translator.group {
    callees_agree(translator.program, library, member.id, limit)
  }

  decreases limit + 1

  claim translator.serves(library, fold, outer, node, limit)

  unfold translator.serves(library, fold, outer, node, limit)
  if limit < 0 { return }
  family = schema.family(fold.family) else return
  position = family.kinds.find_where(each => {
    each.owner == fold.over and each.constructor == node.constructor
  }) else return

  kind = family.kinds[position]
  prove every child in kind.children {
    if node.fields.get(child.field) is some(tree) {
      translator.serves(library, Fold { ..fold, over: child.position }, outer, tree, limit - 1)
    }
  } by {
    inner = Fold { ..fold, over: child.position }
    the_fold_serves(translator, library, inner, outer, node.fields[child.field], limit - 1)
  }

  unfold translator.handles(fold.handlers[position], kind, outer.size)
  prove every member in translator.group {
    every arguments: [Tree] {
      if member.is_on(fold.over)
          and arguments.get(member.split.slot) == node
          and by_equations(translator.program, member.id, arguments, limit + 1) is some(value) {
        folded(
          translator.core(library),
          fold,
          outer,
          node,
          translator.request(fold.over, member, arguments),
          limit,
        ) == value
      }
    }
  } by {
    if by_equations(translator.program, member.id, arguments, limit + 1) is some(expected) {
      visit = Visit { library, limit, fold, outer, arguments, value: expected }
      prove translator.is_due(visit, member, kind, outer.size)
    }
  }
}

// ## Definitions

// A call of a definition, in a library that has it.
spec data Use { library: Library, limit: Int, arguments: List<Tree> }

spec fn is_right(definition: Definition, program: Program, id: FunctionId, use: Use) -> Bool {
  value = by_equations(program, id, use.arguments, use.limit + 1) else return true
  core = Core { schema: program.schema, library: use.library }
  use.arguments.size == definition.parameters.size
    and answer(core, definition.body, operands_of(use.arguments), Request {}, use.limit) == value
}

proof fn a_plain_definition_is_right(
  translator: Translator,
  scope: Scope,
  decision: Decision,
  definition: Definition,
) {
  spec program = translator.program
  spec id = scope.function

  require Int(id) < program.functions.size

  spec function = program.functions[id]

  require translator.group.size == 0, scope.first_fields.size == 0, are_variables(scope.slots, 0)
  require scope.depth == scope.slots.size,
    scope.depth == function.parameters.size,
    definition.parameters.size == scope.depth
  require every run: Run { translator.follows(run, scope, decision, definition.body) }

  claim every use: Use {
    if is_well_typed(program)
        and cases.decides(program.schema, decision, function)
        and callees_agree(program, use.library, id, use.limit) {
      is_right(definition, program, id, use)
    }
  } by {
    if by_equations(program, id, use.arguments, use.limit + 1) is some(value)
        and first_equation(function, use.arguments) is some(equation) {
      run = Run {
        library: use.library,
        limit: use.limit,
        arguments: use.arguments,
        equation,
        value,
        slots: use.arguments,
        operands: operands_of(use.arguments),
      }

      prove translator.describes(scope, run)
    }
  }
}

spec fn Translator.is_ready(self, use: Use) -> Bool {
  @is_sound()
    and every member in @group { callees_agree(@program, use.library, member.id, use.limit) }
}

proof fn a_recursive_definition_is_right(
  translator: Translator,
  member: Member,
  fold: Fold,
  terms: [Term],
  definition: Definition,
) {
  spec program = translator.program

  require program.functions.get(Int(member.id)) is some(function)
    and terms.size == function.parameters.size
  require definition.parameters.size == terms.size, are_variables(terms, 0)
  require member.place.family == fold.family,
    member.is_on(fold.over),
    translator.is_group_fold(fold, terms.size)

  spec whole = Term.fold(Frozen.of(fold), Frozen.of(Term.variable(member.split.slot)))

  require every run: Run {
    translator.asks(run, definition.body, whole, fold.over, member, others_of(member, terms))
  }

  claim every use: Use {
    if translator.is_ready(use) and translator.group.has(member) {
      is_right(definition, program, member.id, use)
    }
  } by {
    node = use.arguments[member.split.slot]
    operands = operands_of(use.arguments)
    run = Run {
      library: use.library,
      limit: use.limit,
      arguments: use.arguments,
      equation: 0,
      value: node,
      slots: [],
      operands,
    }

    others_have_their_values(translator, run, member, terms, use.arguments)
    the_fold_serves(translator, use.library, fold, operands, node, use.limit)
    prove translator.asks(run, definition.body, whole, fold.over, member, others_of(member, terms))
  }
}

// ## The library

spec fn ids_of(plan: Plan) -> [FunctionId] {
  claim every id: FunctionId { result.has(id) == plan.has(id) }

  match plan {
    :plain(id, _) => [id]
    :recursive(members) => members.map(member => member.id)
  }
}

// Whether a definition is right in any library where all that its plan calls is right.
spec fn defines(definition: Definition, program: Program, plan: Plan, id: FunctionId) -> Bool {
  is_named(program, id, definition.name) and every use: Use {
    if (every caller in ids_of(plan) { callees_agree(program, use.library, caller, use.limit) }) {
      is_right(definition, program, id, use)
    }
  }
}

spec fn has_plan(library: Library, program: Program, plan: Plan) -> Bool {
  every id in ids_of(plan) {
    program.functions.get(Int(id)) is some(function)
      and library.definitions.get(function.name) is some(definition)
      and defines(definition, program, plan, id)
  }
}

spec fn keeps(library: Library, before: Library) -> Bool {
  every name, definition in before.definitions { library.definitions.get(name) == definition }
}

proof fn the_library_agrees(program: Program, plans: [Plan], library: Library) {
  require are_sound(program, plans), every plan in plans { has_plan(library, program, plan) }
  claim every id: FunctionId {
    every limit: Limit {
      if is_planned(plans, id) { agrees(program, library, id, limit.depth) }
    }
  } by {
    a_definition_agrees(program, plans, library, id, limit.depth)
  }
}

proof fn a_definition_agrees(
  program: Program,
  plans: [Plan],
  library: Library,
  id: FunctionId,
  limit: Int,
) {
  require are_sound(program, plans), every plan in plans { has_plan(library, program, plan) }
  require is_planned(plans, id)
  decreases limit
  claim agrees(program, library, id, limit)

  plan = plans.first_where(each => each.has(id)) else return
  if limit <= 0 { return }
  prove every callee: FunctionId {
    every lower in 0..limit {
      if is_planned(plans, callee) { agrees(program, library, callee, lower) }
    }
  } by {
    a_definition_agrees(program, plans, library, callee, lower)
  }

  prove every caller in ids_of(plan) { callees_agree(program, library, caller, limit - 1) }
  definition = library.definitions.get(program.functions[id].name) else return
  prove every arguments: [Tree] {
    is_right(definition, program, id, Use { library, limit: limit - 1, arguments })
  }
}
