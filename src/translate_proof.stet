// Why a translation gives the values of its equations. The claims in translate.stet say what each
// piece of a translation does in any run, and the lemmas here put the pieces together.
//
// A recursive call and the result for a child each use up one level of `limit`, so the two sides
// keep in step, and the proof goes by induction on that.
part of translate

// One application of an equation, seen from a point of its function's decision tree.
spec data Run {
  library: Library,
  limit: Int,
  arguments: List<Tree>,
  equation: Int,
  value: Tree,
  slots: List<Tree>,        // the trees that the decision has in hand
  operands: List<Operand>,  // what the core's variables stand for
}

spec fn Translator.core(self, library: Library) -> Core {
  Core { schema: @program.schema, library }
}

spec fn Translator.gives(self, run: Run, term: Term, tree: Tree) -> Bool {
  answer(@core(run.library), term, run.operands, Request {}, run.limit) == tree
}

spec fn Translator.is_sound(self) -> Bool {
  is_well_typed(@program) and every i, member in @group {
    member.is_sound(@program) and every j in 0..i { @group[j].id != member.id }
  }
}

// Whether the functions that one calls are right, when calls nest no deeper than the limit.
spec fn callees_agree(program: Program, library: Library, id: FunctionId, limit: Int) -> Bool {
  every callee: FunctionId {
    every lower in 0..limit + 1 {
      if calls(program, id, callee) { agrees(program, library, callee, lower) }
    }
  }
}

// ## What's in scope

spec fn is_variable_for(term: Term, operands: [Operand], tree: Tree) -> Bool {
  term is :variable(level) and operands.get(level) is some(:tree(held)) and held == tree
}

// Whether a term is a variable for this tree, or rebuilds it from variables for its fields.
spec fn reads(term: Term, operands: [Operand], tree: Tree) -> Bool {
  :node(constructor, fields) = term else return is_variable_for(term, operands, tree)
  tree.constructor == constructor
    and tree.fields.size == fields.value.size
    and every at in 0..tree.fields.size {
      is_variable_for(fields.value[at], operands, tree.fields[at])
    }
}

spec fn all_read(terms: [Term], operands: [Operand], trees: [Tree]) -> Bool {
  terms.size == trees.size and every at in 0..trees.size { reads(terms[at], operands, trees[at]) }
}

proof fn reading_gives(translator: Translator, run: Run, term: Term, tree: Tree) {
  claim if reads(term, run.operands, tree) { translator.gives(run, term, tree) }

  if not reads(term, run.operands, tree) { return }
  :node(_, fields) = term else return
  answers_are_each_ones(
    translator.core(run.library),
    fields.value,
    run.operands,
    run.limit,
    tree.fields,
  )
}

// Whether the slots hold these trees, and the fields of each split one are where the scope says.
spec fn Scope.holds(self, run: Run) -> Bool {
  all_read(@slots, run.operands, run.slots) and every slot, first in @first_fields {
    run.slots.get(slot) is some(node) and has_at(run.slots, first, node.fields)
  }
}

spec fn Translator.is_shared(self, member: Member) -> Bool {
  @group.count(each => each.split.subject == member.split.subject) > 1
}

spec fn Translator.label(self, member: Member) -> Text? {
  if @is_shared(member) { member.name } else { none }
}

spec fn others_of<T: Exact>(member: Member, items: [T]) -> [T] {
  slot = member.split.slot
  if slot < items.size { items[..slot] + items[slot + 1..] } else { items }
}

// What to ask of a fold's result, to get a member's value.
spec fn Translator.request(self, member: Member, arguments: [Tree]) -> Request {
  Request { label: @label(member), arguments: others_of(member, arguments) }
}

// Whether a fold's result for a node has each member's value on it, whatever is carried.
spec fn Translator.serves(
  self,
  library: Library,
  fold: Fold,
  outer: [Operand],
  node: Tree,
  limit: Int,
) -> Bool {
  opaque
  every member in @group {
    every arguments: [Tree] {
      if arguments.get(member.split.slot) == node
          and by_equations(@program, member.id, arguments, limit + 1) is some(value) {
        folded(@core(library), fold, outer, node, @request(member, arguments), limit) == value
      }
    }
  }
}

spec fn Translator.is_result_for(self, run: Run, level: Int, child: Tree) -> Bool {
  run.operands.get(level) is some(:child_result(fold, outer, node))
    and node == child
    and @serves(run.library, fold, outer, child, run.limit - 1)
}

// Whether a run applies the first equation that matches, and its callees are right.
spec fn Translator.applies(self, id: FunctionId, run: Run) -> Bool {
  @is_sound()
    and callees_agree(@program, run.library, id, run.limit)
    and by_equations(@program, id, run.arguments, run.limit + 1) == run.value
    and @program.functions.get(Int(id)) is some(function)
    and first_equation(function, run.arguments) == run.equation
}

spec fn Translator.has_results(self, scope: Scope, run: Run) -> Bool {
  every member in @group {
    every field, level in scope.child_results {
      if member.id == scope.function {
        run.arguments.get(member.split.slot) is some(node)
          and node.fields.get(field) is some(child)
          and @is_result_for(run, level, child)
      }
    }
  }
}

spec fn Translator.describes(self, scope: Scope, run: Run) -> Bool {
  @applies(scope.function, run)
    and run.operands.size == scope.depth
    and has_at(run.slots, 0, run.arguments)
    and scope.holds(run)
    and @has_results(scope, run)
}

// ## Expressions

spec fn variables_in(bindings: Bindings, run: Run) -> [Tree] {
  bound_by(bindings.patterns, run.arguments)
}

spec fn Translator.binds(self, bindings: Bindings, run: Run) -> Bool {
  @describes(bindings.scope, run)
    and are_numbered(bindings.patterns, 0)
    and all_match(bindings.patterns, run.arguments)
    and all_read(bindings.variables, run.operands, variables_in(bindings, run))
}

spec fn calls_agree(program: Program, run: Run, expression: Expression) -> Bool {
  every call: Call {
    if expression.has_call(call) { agrees(program, run.library, call.callee, run.limit) }
  }
}

// Whether a term has an expression's value, in a run that the bindings describe.
spec fn Translator.translates(
  self,
  run: Run,
  bindings: Bindings,
  expression: Expression,
  term: Term,
) -> Bool {
  value = value_of(@program, expression, variables_in(bindings, run), run.limit) else return true
  not @binds(bindings, run)
    or not calls_agree(@program, run, expression)
    or @gives(run, term, value)
}

spec fn Translator.translates_all(
  self,
  run: Run,
  bindings: Bindings,
  expressions: [Expression],
  terms: [Term],
) -> Bool {
  terms.size == expressions.size
    and every at in 0..terms.size { @translates(run, bindings, expressions[at], terms[at]) }
}

proof fn operands_have_their_values(
  translator: Translator,
  run: Run,
  bindings: Bindings,
  expressions: [Expression],
  terms: [Term],
) {
  require translator.binds(bindings, run),
    translator.translates_all(run, bindings, expressions, terms)
  require every each in expressions { calls_agree(translator.program, run, each) }

  spec variables = variables_in(bindings, run)
  claim if values_of(translator.program, expressions, variables, run.limit) is some(trees) {
    answers(translator.core(run.library), terms, run.operands, run.limit) == trees
      and trees.size == terms.size
      and every at in 0..trees.size {
        value_of(translator.program, expressions[at], variables, run.limit) == trees[at]
          and translator.gives(run, terms[at], trees[at])
      }
  }

  trees = values_of(translator.program, expressions, variables, run.limit) else return
  values_are_each_ones(translator.program, expressions, variables, run.limit, trees)
  answers_are_each_ones(translator.core(run.library), terms, run.operands, run.limit, trees)
}

proof fn a_variable_is_translated(translator: Translator, bindings: Bindings, variable: Variable) {
  claim every run: Run {
    if bindings.variables.get(variable.position) is some(term) {
      translator.translates(run, bindings, :variable(variable), term)
    }
  } by {
    value = variables_in(bindings, run)[variable.position]
    reading_gives(translator, run, bindings.variables[variable.position], value)
  }
}

proof fn a_node_is_translated(
  translator: Translator,
  bindings: Bindings,
  constructor: ConstructorId,
  fields: List<Expression>,
  terms: List<Term>,
) {
  require every run: Run { translator.translates_all(run, bindings, fields, terms) }
  claim every run: Run {
    translator.translates(
      run,
      bindings,
      :node(constructor, fields),
      :node(constructor, Frozen.of(terms)),
    )
  } by {
    operands_have_their_values(translator, run, bindings, fields, terms)
  }
}

proof fn an_outside_call_is_translated(
  translator: Translator,
  bindings: Bindings,
  call: Call,
  name: Text,
  terms: List<Term>,
) {
  require translator.program.functions.get(Int(call.callee)) is some(callee) and callee.name == name
  require every run: Run {
    translator.translates_all(run, bindings, call.arguments, terms)
  }

  claim every run: Run {
    translator.translates(run, bindings, :call(call), :call(name, Frozen.of(terms)))
  } by {
    operands_have_their_values(translator, run, bindings, call.arguments, terms)
    prove Expression.call(call).has_call(call)
  }
}

// Whether a variable is the fold's result for the tree that's passed as this part.
spec fn Translator.is_result_of(
  self,
  run: Run,
  bindings: Bindings,
  part: Expression,
  level: Int,
) -> Bool {
  not @binds(bindings, run)
    or (value_of(@program, part, variables_in(bindings, run), run.limit) is some(child)
      and @is_result_for(run, level, child))
}

proof fn a_part_has_its_result(
  translator: Translator,
  bindings: Bindings,
  caller: Member,
  part: Expression,
  field: Size,
) {
  require translator.group.has(caller)
  require translator.program.functions.get(Int(bindings.scope.function)) is some(function)
    and function.name == caller.name
  require bindings.patterns.get(caller.split.slot) is some(whole) and is_field(whole, part, field)
  claim every run: Run {
    if bindings.scope.child_results.get(field) is some(level) {
      translator.is_result_of(run, bindings, part, level)
    }
  } by {
    prove caller.id == bindings.scope.function
    a_field_has_its_value(
      translator.program, bindings.patterns, run.arguments, caller.split.slot, part, field,
      run.limit,
    )
  }
}

// Whether `term` asks `whole` for a member's value, given the values of the others.
spec fn Translator.asks(
  self,
  run: Run,
  term: Term,
  whole: Term,
  member: Member,
  others: [Term],
) -> Bool {
  core = @core(run.library)
  arguments = answers(core, others, run.operands, run.limit) else return true
  answer(core, term, run.operands, Request {}, run.limit)
    == answer(core, whole, run.operands, Request { label: @label(member), arguments }, run.limit)
}

proof fn others_have_their_values(
  translator: Translator,
  run: Run,
  member: Member,
  terms: [Term],
  trees: [Tree],
) {
  require trees.size == terms.size
  require every at in 0..trees.size { translator.gives(run, terms[at], trees[at]) }

  spec core = translator.core(run.library)
  claim answers(core, others_of(member, terms), run.operands, run.limit) == others_of(member, trees)

  answers_are_each_ones(
    core,
    others_of(member, terms),
    run.operands,
    run.limit,
    others_of(member, trees),
  )
}

// A recursive call becomes the result for the child that it's on, given its other arguments.
proof fn a_recursive_call_is_translated(
  translator: Translator,
  bindings: Bindings,
  call: Call,
  callee: Member,
  terms: [Term],
  level: Level,
  term: Term,
) {
  require translator.group.has(callee),
    callee.split.slot < terms.size,
    terms.size == call.arguments.size
  require translator.program.functions.get(Int(call.callee)) is some(function)
    and function.name == callee.name
  require every run: Run {
    translator.translates_all(run, bindings, call.arguments, terms)
      and translator.is_result_of(run, bindings, call.arguments[callee.split.slot], level)
      and translator.asks(run, term, :variable(level), callee, others_of(callee, terms))
  }

  claim every run: Run { translator.translates(run, bindings, :call(call), term) } by {
    prove callee.id == call.callee
    operands_have_their_values(translator, run, bindings, call.arguments, terms)
    if values_of(translator.program, call.arguments, variables_in(bindings, run), run.limit)
          is some(trees)
        and run.operands.get(level) is some(:child_result(fold, outer, child)) {
      others_have_their_values(translator, run, callee, terms, trees)
      unfold translator.serves(run.library, fold, outer, child, run.limit - 1)
      prove folded(
        translator.core(run.library),
        fold,
        outer,
        child,
        translator.request(callee, trees),
        run.limit - 1,
      ) == by_equations(translator.program, callee.id, trees, run.limit)
    }
  }
}

// ## Decisions

// Whether a term has the equation's value, in a run that a decision leads to that equation.
spec fn Translator.follows(self, run: Run, scope: Scope, decision: Decision, term: Term) -> Bool {
  not @describes(scope, run)
    or cases.picked(@program.schema, decision, run.slots) != run.equation
    or @gives(run, term, run.value)
}

// The terms for the variables of some patterns, which match the slots from `first` on.
spec fn Scope.terms_for(self, patterns: [Pattern], first: Int) -> [Term]? {
  decreases patterns.sum(each => pattern_weight(each))

  if patterns.size == 0 { return [] }
  last = patterns.size - 1
  before = try @terms_for(patterns[..last], first)
  match patterns[last] {
    :wildcard => before
    :variable(_) => before + [try @slots.get(first + last)]
    :node(_, fields) => before + try @terms_for(fields, try @first_fields.get(first + last))
  }
}

proof fn bound_terms_read(scope: Scope, run: Run, patterns: [Pattern], first: Int, trees: [Tree]) {
  require scope.holds(run), all_match(patterns, trees), has_at(run.slots, first, trees)
  decreases patterns.sum(each => pattern_weight(each))
  claim if scope.terms_for(patterns, first) is some(terms) {
    all_read(terms, run.operands, bound_by(patterns, trees))
  }

  if patterns.size == 0 { return }
  last = patterns.size - 1
  bound_terms_read(scope, run, patterns[..last], first, trees[..last])
  :node(_, fields) = patterns[last] else return
  first_field = scope.first_fields.get(first + last) else return
  bound_terms_read(scope, run, fields, first_field, trees[last].fields)
}

proof fn an_equation_is_followed(
  translator: Translator,
  bindings: Bindings,
  number: Size,
  equation: Equation,
  term: Term,
) {
  spec scope = bindings.scope

  require translator.program.functions.get(Int(scope.function)) is some(function)
    and function.equations.get(number) == equation
  require bindings.patterns == equation.patterns,
    scope.terms_for(equation.patterns, 0) == bindings.variables
  require every run: Run { translator.translates(run, bindings, equation.body, term) }

  claim every run: Run { translator.follows(run, scope, :equation(number), term) } by {
    bound_terms_read(scope, run, equation.patterns, 0, run.arguments)
    prove translator.binds(bindings, run)
    prove every call: Call {
      if equation.body.has_call(call) { calls(translator.program, scope.function, call.callee) }
    }

    prove calls_agree(translator.program, run, equation.body)
  }
}

// What a handler adds to the variables in scope.
spec fn Translator.handed(self, fold: Fold, outer: [Operand], node: Tree) -> [Operand] {
  operands_of(node.fields) + child_results(@program.schema, fold, outer, node)
}

// Whether a handler gives the equation's value, in a run whose split finds this constructor.
spec fn Translator.handles_case(
  self,
  run: Run,
  fold: Fold,
  scope: Scope,
  split: Split,
  constructor: ConstructorId,
  handler: Handler,
) -> Bool {
  node = run.slots.get(split.slot) else return true
  handed = @handed(fold, run.operands, node)
  node.constructor != constructor
    or not @describes(scope, run)
    or cases.picked(@program.schema, :split(split), run.slots) != run.equation
    or (handler.names.size == handed.size
      and @gives(Run { ..run, operands: run.operands + handed }, handler.body, run.value))
}

spec fn Scope.is_inside(self, outer: Scope, slot: Slot, fields: Int, children: Int) -> Bool {
  @function == outer.function
    and @depth == outer.depth + fields + children
    and @slots.size == outer.slots.size + fields
    and outer.slots.is_prefix_of(@slots)
    and (every at in 0..fields {
      @slots[outer.slots.size + at] is :variable(level) and level == outer.depth + at
    })
    and every split, first in @first_fields {
      if split == slot { first == outer.slots.size } else { outer.first_fields.get(split) == first }
    }
}

proof fn a_case_is_handled(
  translator: Translator,
  scope: Scope,
  inner: Scope,
  split: Split,
  constructor: ConstructorId,
  branch: Branch,
  handler: Handler,
) {
  spec schema = translator.program.schema
  spec children = schema.child_positions(constructor).size

  require split.branches.find_where(each => each.constructor == constructor) is some(at)
    and split.branches[at] == branch
  require schema.constructors.get(Int(constructor)) is some(each)
    and inner.is_inside(scope, split.slot, each.fields.size, children)
  require identical(inner.child_results, scope.child_results)
  require handler.names.size == branch.field_names.size + children
  require every run: Run {
    translator.follows(run, inner, branch.decision, handler.body)
  }

  claim every run: Run {
    every fold: Fold {
      translator.handles_case(run, fold, scope, split, constructor, handler)
    }
  } by {
    node = run.slots[split.slot]
    next = Run {
      ..run,
      slots: run.slots + node.fields,
      operands: run.operands + translator.handed(fold, run.operands, node),
    }

    prove inner.holds(next)
    prove translator.has_results(inner, next)
    prove translator.describes(inner, next)
    prove translator.follows(next, inner, branch.decision, handler.body)
  }
}

proof fn a_split_is_followed(translator: Translator, scope: Scope, split: Split, fold: Fold) {
  require fold.over == split.subject, split.slot < scope.slots.size
  require translator.program.schema.family(fold.over) is some(family)
    and fold.handlers.size == family.constructors.size
    and every at, handler in fold.handlers {
      every run: Run {
        every any_fold: Fold {
          translator.handles_case(run, any_fold, scope, split, family.constructors[at], handler)
        }
      }
    }

  spec term = Term.fold(Frozen.of(fold), Frozen.of(scope.slots[split.slot]))
  claim every run: Run { translator.follows(run, scope, :split(split), term) } by {
    node = run.slots[split.slot]
    reading_gives(translator, run, scope.slots[split.slot], node)
    if translator.program.schema.family(fold.over) is some(family) {
      prove family.constructors.has(node.constructor)
      if family.constructors.find(node.constructor) is some(at) {
        prove translator.handles_case(run, fold, scope, split, node.constructor, fold.handlers[at])
      }
    }
  }
}
