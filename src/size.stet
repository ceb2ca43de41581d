// Counts the bytes that a definition would print as, without translating it, and stops at a limit.
// So it follows the layout of translate.stet and core_text.stet, and its tests hold it to that.
//
// This is the only exact count, but it needs a plan, and two steps on the way to one can take
// exponential time. So each of those has a rough count of its own, from what's known by then:
//
// 1. least_size.stet counts right sides alone, before the copies of a `let`'s calls get types.
// 2. `Room`, in cases.stet, counts only the lines of folds, as a function's cases are made.
// 3. `Ruler`, here, counts a finished plan to the byte, and has the last word.
//
// The first two promise never to count more than the third would. So what they find too large is
// too large, and what they let through may still be. least_size.tests and size.tests check that.
import ./acceptance { Member, Plan }
import ./cases { Decision, Slot, Split }
import ./families { Kind, Position }
import ./notation { fold_name, fresh, function_type }
import ./parts { repeated_fields }
import ./program { Call, Expression, FunctionId, Pattern, Program }

pub const max_megabytes = 20
pub const max_bytes = max_megabytes * 1_000_000

// The function whose equations were being counted when a definition went over the limit.
pub data TooLarge { function: FunctionId }

pub type Ruler { program: read Program, function_names: Set<Text>, pub readonly limit: Size }

// It isn't known yet which functions will be accepted, so a variable gives way to all of them.
pub fn Ruler.new(program: read Program, limit: Size) -> Ruler {
  Ruler { program, function_names: Set.of(program.functions.map(each => each.name)), limit }
}

// Fails if any of a plan's definitions is over the limit.
pub fn Ruler.check(self, plan: Plan) {
  match plan {
    :plain(id, decision) => {
      var counter = Counter { ruler: self, members: MemberIndex {}, function: id }
      counter.plain_definition(decision)
    }
    :recursive(members) => {
      index = MemberIndex(members)
      for member in members {
        var counter = Counter { ruler: self, members: index, function: member.id }
        counter.recursive_definition(member)
      }
    }
  }
}

// The members of a recursive group, by their ids and by the positions of the types that they recur
// on.
type MemberIndex {
  by_id: Map<FunctionId, read Member> = Map(),
  by_type: Map<Position, List<read Member>> = Map(),
}

fn MemberIndex.new(members: [Member]) -> MemberIndex {
  var index = MemberIndex {}
  for member in members {
    index.by_id[member.id] = member
    for position in member.place.positions {
      index.by_type.get_or_insert(position, []).push(member)
    }
  }

  index
}

fn MemberIndex.on(self, subject: Position) -> [read Member] { @by_type.get(subject) else [] }

fn MemberIndex.is_shared(self, subject: Position) -> Bool { @on(subject).size > 1 }

// The size of a term that's printed on one line. One that isn't an atom may need parentheses.
data TermSize { size: Size, is_atom: Bool = true }

type Counter {
  ruler: read Ruler,
  members: read MemberIndex,
  function: FunctionId,
  bytes: Size = 0,
  scope: Set<Text> = Set(),  // the variables' printed names, from the outermost
  slots: List<TermSize> = [],
  first_fields: Map<Slot, Slot> = Map(),  // for each slot that has been split
  // by their fields in the shrinking argument
  child_results: Map<Size, (TermSize, Position)> = Map(),
}

fn Counter.add(edit self, bytes: Size) {
  @bytes += bytes
  if @bytes > @ruler.limit { fail TooLarge { function: @function } }
}

fn Counter.add_line(edit self, indent: Size, bytes: Size) { @add("\n".size + 2 * indent + bytes) }

fn Counter.heading(edit self) {
  id = @function
  written = function_type(@ruler.program.schema, id.variables, id.parameters + [id.result])
  @add("{id.name} : {written}\n{id.name} =".size)
}

// Counts a `fun`, and puts its variables in scope.
fn Counter.lambda(edit self, names: [Text]) -> List<TermSize> {
  if not names.is_empty() { @add(" fun =>".size) }
  var variables = List<TermSize>()
  for wanted in names {
    name = fresh(wanted, each => @scope.has(each) or @ruler.function_names.has(each))
    @add(" ".size + name.size)
    variables.push(TermSize { size: name.size })
    if name != "_" { @scope.add(name) }
  }

  variables
}

fn Counter.leave(edit self, outer: Size) {
  while @scope.size > outer { @scope.swap_remove(@scope.key_at(@scope.size - 1)) }
}

fn Counter.plain_definition(edit self, decision: Decision) {
  @heading()
  @slots = @lambda(cases.argument_names(@ruler.program.functions[@function]))
  @decision(decision, 0)
}

fn Counter.recursive_definition(edit self, member: Member) {
  @heading()
  arguments = @lambda(List.filled_by(member.id.parameters.size, at => "arg{at + 1}"))
  over = member.place.positions[0]
  family = @ruler.program.schema.families[member.place.family]
  @add_line(1, fold_name(@ruler.program.schema, family, over).size)
  @add_line(2, arguments.sum(each => each.size) + arguments.size - 1)
  if @members.is_shared(over) { @add("().".size + member.name.size) }
  for kind in family.kinds { @group_handler(kind) }
}

fn Counter.group_handler(edit self, kind: Kind) {
  members = @members.on(kind.owner)
  first = members.first() else return @unused_handler(kind, 2)
  names = first.split.branches[kind.alternative].field_names
  outer = @scope.size
  bound = @handler(kind, names + kind.children.map(child => "rec_{names[child.field]}"), 2)
  @child_results = Map()
  for offset, child in kind.children {
    @child_results[child.field] = (bound[names.size + offset], child.position)
  }

  is_record = members.size > 1
  if is_record { @add(" \{}".size) }
  for member in members {
    @function = member.id
    if is_record { @add_line(3, member.name.size + " :=,".size) }
    @member_result(member, kind, bound[..names.size], if is_record { 3 } else { 2 })
  }

  @leave(outer)
}

fn Counter.member_result(edit self, member: Member, kind: Kind, fields: [TermSize], indent: Size) {
  branch = member.split.branches[kind.alternative]
  outer = @scope.size
  var names = cases.argument_names(@ruler.program.functions[member.id])
  names.remove(member.split.slot)
  @slots = @lambda(names)
  @slots.insert(member.split.slot, applied(branch.constructor.name.size, fields))
  @first_fields[member.split.slot] = @slots.size
  @slots.extend(fields)
  @decision(branch.decision, indent)
  @leave(outer)
}

// `indent` is that of the line with the `=`, `:=` or `=>` that the decision follows.
fn Counter.decision(edit self, decision: Decision, indent: Size) {
  match decision {
    :split(split) => @case_fold(split, indent + 1)
    :equation(number) => {
      equation = @function.equations[number]
      var variables = List<TermSize>()
      @bind(equation.patterns, 0, edit variables)
      var named = Map<Size, TermSize>()
      @add(" ".size + @expression(equation.body, equation.patterns, variables, edit named).size)
    }
  }
}

fn Counter.case_fold(edit self, split: Split, indent: Size) {
  (family, over) = @ruler.program.schema.home_of(split.subject)
  @add_line(
    indent,
    fold_name(@ruler.program.schema, @ruler.program.schema.families[family], over).size,
  )
  @add_line(indent + 1, @slots[split.slot].size)
  for kind in family.kinds {
    if kind.owner != over { @unused_handler(kind, indent + 1) }
  }

  outer = @scope.size
  width = @slots.size
  @first_fields[split.slot] = width
  for kind in family.kinds {
    if kind.owner != over { continue }
    branch = split.branches[kind.alternative]
    @slots.append(@handler(kind, branch.field_names, indent + 1))
    @add(" _".size * kind.children.size)
    @decision(branch.decision, indent + 1)
    @slots.truncate(width)
    @leave(outer)
  }
}

// Counts all of a handler but its body.
fn Counter.handler(edit self, kind: Kind, names: [Text], indent: Size) -> List<TermSize> {
  @add_line(indent, "( :=)".size + kind.handler_name.size)
  @lambda(names)
}

fn Counter.unused_handler(edit self, kind: Kind, indent: Size) {
  count = kind.fields.size + kind.children.size
  _ = @handler(kind, List<Text>.filled(count, "_"), indent)
  @add(" \{}".size)
}

// Adds each variable of some patterns, which match the slots from `first` on.
fn Counter.bind(self, patterns: [Pattern], first: Slot, edit variables: List<TermSize>) {
  for offset, pattern in patterns {
    match pattern {
      :wildcard => {}
      :variable(_) => variables.push(@slots[first + offset])
      :node(_, fields) => {
        first_field = @first_fields.get(first + offset) else panic("a matched node has been split")
        @bind(fields, first_field, edit variables)
      }
    }
  }
}

// `named` has the `let` values that have been counted so far, by their numbers.
fn Counter.expression(
  self,
  expression: Expression,
  patterns: [Pattern],
  variables: [TermSize],
  edit named: Map<Size, TermSize>,
) -> TermSize {
  match expression {
    :variable(variable) => variables[variable.position]
    :named(number, value) => {
      if named.get(number) is some(known) { return known }
      counted = @expression(value, patterns, variables, edit named)

      // Each name can double the size, so this can't wait for the whole right side.
      if counted.size > @ruler.limit { fail TooLarge { function: @function } }
      named[number] = counted
      counted
    }
    :numeral(numeral) => TermSize { size: "{numeral.count}".size }
    :node(constructor, fields) => {
      parts = fields.map(field => @expression(field, patterns, variables, edit named))
      applied(constructor.name.size, parts)
    }
    :call(call) => {
      var arguments = call.arguments.map(each => @expression(each, patterns, variables, edit named))
      callee = @members.by_id.get(call.callee) else return applied(call.callee.name.size, arguments)
      arguments.remove(callee.split.slot)
      (variable, position) = @child_result(call, callee, patterns)
      label = if @members.is_shared(position) { ".".size + callee.name.size } else { 0 }
      applied(variable.size + label, arguments)
    }
  }
}

fn Counter.child_result(
  self,
  call: Call,
  callee: Member,
  patterns: [Pattern],
) -> (TermSize, Position) {
  caller = @members.by_id.get(@function) else panic("only a member calls a member")
  for field in repeated_fields(patterns[caller.split.slot], call.arguments[callee.split.slot]) {
    if @child_results.get(field) is some(found) and callee.is_on(found.1) { return found }
  }

  panic("an accepted call is on a child of its callee's type")
}

fn applied(head: Size, arguments: [TermSize]) -> TermSize {
  rest = arguments.sum(each => each.size + if each.is_atom { " ".size } else { " ()".size })
  TermSize { size: head + rest, is_atom: arguments.is_empty() }
}
