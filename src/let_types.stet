// Infers the types that each copy of a recursive call would have, with each `let` written out by
// hand. written_out.stet says when that's needed.
//
// Nothing is written out here, though: a value's types are inferred once, and each use gets new
// unknowns for what its type leaves open.
import ./groups { Group }
import ./inference
import ./program { Expression, FunctionId, Pattern, Program }
import ./schema { ConstructorId }
import ./source { Offset }
import ./types { Type, instances }
import ./unifier { Unifier }

// An equation that uses some of its names' values more than once. `reused` has their numbers.
pub data Reuse { function: FunctionId, equation: Size, reused: Set<Size> }

// The equations that use a name twice, and have a recursive call with type variables.
pub fn reuses_in(program: Program, group: Group) -> List<Reuse> {
  generic = group.recursive_calls.filter_map(site => {
    if site.instance.is_empty() { none } else { (group.members[site.caller], site.equation) }
  })

  var found = List<Reuse>()
  for (function, number) in Set.of(generic) {
    var seen = Set<Size>(), reused = Set<Size>()
    find_reused(function.equations[number].body, edit seen, edit reused)
    if not reused.is_empty() { found.push(Reuse { function, equation: number, reused }) }
  }

  found
}

// Finds the numbers of the values that are used more than once.
fn find_reused(expression: Expression, edit seen: Set<Size>, edit reused: Set<Size>) {
  match expression {
    :variable(_) | :numeral(_) => {}
    :node(_, fields) => for field in fields { find_reused(field, edit seen, edit reused) }
    :call(call) => for each in call.arguments { find_reused(each, edit seen, edit reused) }
    :named(number, _) if seen.has(number) => reused.add(number)
    :named(number, value) => {
      seen.add(number)
      find_reused(value, edit seen, edit reused)
    }
  }
}

// One copy of a call. `rank` orders those of its equation from the left.
pub data CallCopy { rank: Size, instance: List<Type> }

// The copies whose types may differ, by where their call is written. There can be exponentially
// many, though no more than the written-out equations have.
pub fn copies_in(program: Program, group: Group, reuses: [Reuse]) -> Map<Offset, List<CallCopy>> {
  recursive = group.recursive_offsets()
  var copies = Map<Offset, List<CallCopy>>()
  for reuse in reuses {
    unifier = Unifier(reuse.function.variables.size)
    var typer = Typer { program, recursive, reused: reuse.reused, unifier }
    typer.add_copies(reuse.function, reuse.equation, edit copies)
  }

  copies
}

// A copy whose types are still being inferred. It has an unknown for each of its callee's type
// variables.
data PendingCopy { at: Offset, unknowns: List<Type> }

// The type of a value that's used more than once, and the recursive calls in it.
data ReusedValue { held: Type, calls: Set<PendingCopy> }

// Infers the types in one equation.
type Typer {
  program: read Program,
  recursive: read Set<Offset>,
  reused: read Set<Size>,
  unifier: Unifier,
  variables: List<Type> = [],
  values: Map<Size, ReusedValue> = Map(),
}

fn Typer.add_copies(
  edit self,
  id: FunctionId,
  number: Size,
  edit copies: Map<Offset, List<CallCopy>>,
) {
  equation = id.equations[number]
  for at, pattern in equation.patterns { @pattern(pattern, id.parameters[at]) }
  calls = @calls_in(equation.body, id.result).keys()
  solution = @unifier.solution_for(calls.flat_map(pending => pending.unknowns))
    else panic("the names' shared types are a solution")

  inferred = inference.types_in(solution)
  var first = 0
  for rank, pending in calls {
    instance = copy inferred[first..first + pending.unknowns.size]
    copies.get_or_insert(pending.at, []).push(CallCopy { rank, instance })
    first += pending.unknowns.size
  }
}

// Copies of a call that have the same types are judged alike, so only the first of them is kept.
fn Typer.calls_in(edit self, expression: Expression, wanted: Type) -> Set<PendingCopy> {
  var calls = Set<PendingCopy>()
  @expression(expression, wanted, edit calls)
  Set.of(calls.map(pending => {
    PendingCopy {
      at: pending.at,
      unknowns: pending.unknowns.map(each => @unifier.representative(each)),
    }
  }))
}

fn Typer.pattern(edit self, pattern: Pattern, wanted: Type) {
  match pattern {
    :wildcard => {}
    :variable(_) => @variables.push(wanted)
    :node(constructor, fields) => for at, held in @field_types(constructor, wanted) {
      @pattern(fields[at], held)
    }
  }
}

fn Typer.expression(edit self, expression: Expression, wanted: Type, edit calls: Set<PendingCopy>) {
  match expression {
    :variable(variable) => @equate(wanted, @variables[variable.position])
    :numeral(numeral) => @equate(wanted, types.plain(numeral.naturals.zero.owner))
    :node(constructor, fields) => for at, held in @field_types(constructor, wanted) {
      @expression(fields[at], held, edit calls)
    }
    :call(call) => {
      instance = @unifier.fresh(call.callee.variables.size)
      @equate(wanted, call.callee.result.instance(instance))
      if @recursive.has(call.at) { calls.add(PendingCopy { at: call.at, unknowns: instance }) }
      for at, held in instances(call.callee.parameters, instance) {
        @expression(call.arguments[at], held, edit calls)
      }
    }
    :named(number, value) if @reused.has(number) => @use(number, value, wanted, edit calls)
    :named(_, value) => @expression(value, wanted, edit calls)
  }
}

// What's open in a value's calls but not in its type stays shared between the uses. Nothing outside
// can settle it, and it ties together the same variables of the callees in every copy.
fn Typer.use(
  edit self,
  number: Size,
  value: Expression,
  wanted: Type,
  edit calls: Set<PendingCopy>,
) {
  if not @values.has(number) {
    held = @unifier.fresh(1)[0]
    @values[number] = ReusedValue { held, calls: @calls_in(value, held) }
  }

  var (found, renaming) = @unifier.fresh_copy(@values[number].held)
  for pending in @values[number].calls {
    unknowns = pending.unknowns.map(each => @unifier.apply_renaming(each, edit renaming))
    calls.add(PendingCopy { at: pending.at, unknowns })
  }

  @equate(wanted, found)
}

fn Typer.field_types(edit self, constructor: ConstructorId, wanted: Type) -> List<Type> {
  instance = @unifier.fresh(constructor.owner.parameters.size)
  @equate(wanted, :applied(constructor.owner, Frozen.of(instance)))
  instances(constructor.fields, instance)
}

fn Typer.equate(edit self, wanted: Type, found: Type) {
  if not @unifier.unify(wanted, found) { panic("the names' shared types are a solution") }
}
