// Gives a group's recursive calls the types that they'd have with each `let` written out by hand.
//
// A name's one type is only a check for mistakes. Written out, each copy of a value such as `Nil`
// has a type of its own, and so has each copy of a call. Nothing is written out here, though: a
// value's types are inferred once, and each use gets new unknowns for what its type leaves open.
import ./descent { RecursiveCall }
import ./groups { Group }
import ./inference
import ./least_size
import ./part_types { TypedCall }
import ./program { Expression, FunctionId, Pattern, Program }
import ./schema { ConstructorId }
import ./size
import ./source { Offset }
import ./types { Type, instances }
import ./unifier { Unifier }

// An equation that uses some of its names' values more than once. `reused` has their numbers.
pub data Reuse { function: FunctionId, equation: Size, reused: Set<Size> }

// The equations in which a shared type could matter. There are none if those alone make the group
// too large, since their calls could have exponentially many copies.
pub fn reuses_in(program: Program, group: Group) -> List<Reuse> {
  generic = group.recursive_calls.filter_map(site => {
    if site.instance.is_empty() { none } else { (group.members[site.caller], site.equation) }
  })

  recursive = group.recursive_offsets()
  var found = List<Reuse>(), bytes = 0
  for (function, number) in Set.of(generic) {
    equation = function.equations[number]
    var seen = Set<Size>(), reused = Set<Size>()
    find_reused(equation.body, edit seen, edit reused)
    if reused.is_empty() { continue }
    bytes += least_size.of_right_side(program, equation, recursive)
    if bytes > size.max_bytes { return [] }
    found.push(Reuse { function, equation: number, reused })
  }

  found
}

// One copy of a call. `rank` orders those of its equation from the left.
data Copied { rank: Size, instance: List<Type> }

// The group with a recursive call for each copy whose types may differ, in the order of the
// written-out equations.
pub fn written_out(program: Program, group: Group, reuses: [Reuse]) -> Group {
  proved require group.is_whole(program)
  claim result.is_whole(program)
  claim result.members == group.members and result.outside_calls == group.outside_calls

  copies = copies_in(program, reuses, group.recursive_offsets())
  ranked = group.recursive_calls.flat_map(site => {
    typed_copies(program, group.members[site.caller], site, copies.get(site.call.at) else [])
  })

  in_order = ranked.sorted_by(((rank, site)) => (site.caller, site.equation, rank))
  sites = in_order.map(each => each.1)
  prove every site in group.recursive_calls {
    any typed in sites { is_copy(program, typed, site) }
  }

  prove every typed in sites {
    any site in group.recursive_calls { is_copy(program, typed, site) }
  }

  Group { ..group, recursive_calls: sites }
}

// Whether two calls differ only in their types, and the first has no new part but a generic one.
spec fn is_copy(program: Program, typed: RecursiveCall, site: RecursiveCall) -> Bool {
  typed.caller == site.caller
    and typed.callee == site.callee
    and typed.patterns == site.patterns
    and typed.call == site.call
    and typed.instance.size == site.instance.size
    and every part in typed.retyped {
      site.retyped.has(part)
        or (site.call.arguments.get(part.passed) is some(argument)
          and part_types.is_generic(program.schema, argument))
    }
}

// A call for each copy, with its rank. One in an equation that reuses no name stays as it is.
fn typed_copies(
  program: Program,
  caller: FunctionId,
  site: RecursiveCall,
  copies: [Copied],
) -> List<(Size, RecursiveCall)> {
  require every each in copies { each.instance.size == site.instance.size }
  claim result.size > 0 and every each in result { is_copy(program, each.1, site) }

  if copies.is_empty() { return [(0, site)] }
  copies.map(each => {
    instance = each.instance
    typed = TypedCall { program, caller, patterns: site.patterns, call: site.call, instance }
    (each.rank, RecursiveCall { ..site, instance, retyped: typed.retyped() })
  })
}

fn copies_in(
  program: Program,
  reuses: [Reuse],
  recursive: Set<Offset>,
) -> Map<Offset, List<Copied>> {
  var copies = Map<Offset, List<Copied>>()
  for reuse in reuses {
    unifier = Unifier(reuse.function.variables.size)
    var typer = Typer { program, recursive, reused: reuse.reused, unifier }
    typer.add_copies(reuse.function, reuse.equation, edit copies)
  }

  copies
}

// Finds the numbers of the values that are used more than once.
fn find_reused(expression: Expression, edit seen: Set<Size>, edit reused: Set<Size>) {
  match expression {
    :variable(_) | :numeral(_) => {}
    :node(_, fields) => for field in fields { find_reused(field, edit seen, edit reused) }
    :call(call) => for each in call.arguments { find_reused(each, edit seen, edit reused) }
    :named(number, _) if seen.has(number) => reused.add(number)
    :named(number, value) => {
      seen.add(number)
      find_reused(value, edit seen, edit reused)
    }
  }
}

// A copy of a recursive call, with an unknown for each of its callee's type variables.
data Site { at: Offset, instance: List<Type> }

// The type of a value that's used more than once, and the recursive calls in it.
data General { held: Type, sites: Set<Site> }

// Infers the types in one equation.
type Typer {
  program: read Program,
  recursive: read Set<Offset>,
  reused: read Set<Size>,
  unifier: Unifier,
  variables: List<Type> = [],
  values: Map<Size, General> = Map(),
}

fn Typer.add_copies(
  edit self,
  id: FunctionId,
  number: Size,
  edit copies: Map<Offset, List<Copied>>,
) {
  equation = id.equations[number]
  for at, pattern in equation.patterns { @pattern(pattern, id.parameters[at]) }
  sites = @sites_in(equation.body, id.result).keys()
  solution = @unifier.solution_for(sites.flat_map(site => site.instance))
    else panic("the names' shared types are a solution")

  inferred = inference.types_in(solution)
  var first = 0
  for rank, site in sites {
    instance = copy inferred[first..first + site.instance.size]
    copies.get_or_insert(site.at, []).push(Copied { rank, instance })
    first += site.instance.size
  }
}

// Copies of a call that have the same types are judged alike, so only the first of them is kept.
fn Typer.sites_in(edit self, expression: Expression, wanted: Type) -> Set<Site> {
  var sites = Set<Site>()
  @expression(expression, wanted, edit sites)
  Set.of(sites.map(site => {
    Site { at: site.at, instance: site.instance.map(each => @unifier.representative(each)) }
  }))
}

fn Typer.pattern(edit self, pattern: Pattern, wanted: Type) {
  match pattern {
    :wildcard => {}
    :variable(_) => @variables.push(wanted)
    :node(constructor, fields) => for at, held in @field_types(constructor, wanted) {
      @pattern(fields[at], held)
    }
  }
}

fn Typer.expression(edit self, expression: Expression, wanted: Type, edit sites: Set<Site>) {
  match expression {
    :variable(variable) => @equate(wanted, @variables[variable.position])
    :numeral(numeral) => @equate(wanted, types.plain(numeral.naturals.zero.owner))
    :node(constructor, fields) => for at, held in @field_types(constructor, wanted) {
      @expression(fields[at], held, edit sites)
    }
    :call(call) => {
      instance = @unifier.fresh(call.callee.variables.size)
      @equate(wanted, call.callee.result.instance(instance))
      if @recursive.has(call.at) { sites.add(Site { at: call.at, instance }) }
      for at, held in instances(call.callee.parameters, instance) {
        @expression(call.arguments[at], held, edit sites)
      }
    }
    :named(number, value) if @reused.has(number) => @use(number, value, wanted, edit sites)
    :named(_, value) => @expression(value, wanted, edit sites)
  }
}

// What's open in a value's calls but not in its type stays shared between the uses. Nothing outside
// can settle it, and it ties together the same variables of the callees in every copy.
fn Typer.use(edit self, number: Size, value: Expression, wanted: Type, edit sites: Set<Site>) {
  if not @values.has(number) {
    held = @unifier.fresh(1)[0]
    @values[number] = General { held, sites: @sites_in(value, held) }
  }

  var (found, renaming) = @unifier.fresh_copy(@values[number].held)
  for site in @values[number].sites {
    instance = site.instance.map(each => @unifier.apply_renaming(each, edit renaming))
    sites.add(Site { at: site.at, instance })
  }

  @equate(wanted, found)
}

fn Typer.field_types(edit self, constructor: ConstructorId, wanted: Type) -> List<Type> {
  instance = @unifier.fresh(constructor.owner.parameters.size)
  @equate(wanted, :applied(constructor.owner, Frozen.of(instance)))
  instances(constructor.fields, instance)
}

fn Typer.equate(edit self, wanted: Type, found: Type) {
  if not @unifier.unify(wanted, found) { panic("the names' shared types are a solution") }
}
