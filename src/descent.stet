// Chooses an argument of each function in a group, so that every recursive call passes a direct
// part of its caller's chosen argument as its callee's.
import ./parts { is_field, repeated_fields }
import ./program { Call, Pattern }
import ./types { Type }

// `caller` and `callee` are positions in the group. `patterns` are those of the call's equation.
pub data RecursiveCall {
  caller: Size,
  callee: Size,
  equation: Size,
  patterns: List<Pattern>,
  call: Call,
  instance: List<Type>,  // what was inferred for each of the callee's type variables
  retyped: Set<Part>,    // where it repeats a field, but at another type
}

// A call's argument `passed`, as a repeat of one field of its caller's argument `matched`.
pub data Part { matched: Size, field: Size, passed: Size }

// Says that a call's argument `passed` isn't a direct part of its caller's argument `matched`, or
// of any of its caller's arguments if that's none. `trail` has the choices that led to that call.
pub data Objection { call: Size, passed: Size, matched: Size?, trail: ProofOnly<List<Argument>> }

pub data Argument { function: Size, position: Size }

pub type SearchResult =
  | chosen(List<Size>)              // an argument of each function
  | refused(List<List<Objection>>)  // an objection to each argument of each function

// The arguments that have been chosen so far. There's one of these for the whole search, since a
// copy for each choice would take the square of the group's size.
type Search {
  calls: [RecursiveCall],
  links: List<Link>,           // by call
  calls_of: List<List<Size>>,  // by callee
  partial: List<Size?>,        // by function
  trail: List<Argument> = [],  // in the order that they were chosen
  waiting: Heap<Size> = Heap(),
  visited: List<Size> = [],
}
  claim are_links(@calls, @links) and are_calls_of(@calls, @calls_of)
  claim @calls_of.size == @partial.size and holds(@partial, @trail)
  // Each call of a function whose argument is chosen is waiting, or else has been visited.
  claim every at, call in @calls {
    if @partial.get(call.callee) is some(some(_)) { @waiting.items().has(at) or @visited.has(at) }
  }

// All that a search needs of a call, kept small since a refused group is searched from each of its
// arguments. `wholes_cache` has `RecursiveCall.wholes` for each argument that's been asked about.
data Link { caller: Size, callee: Size, wholes_cache: List<Frozen<List<Size>>?> }

// A point of a search to go back to, as the sizes that `trail` and `visited` had.
data Mark { chosen: Size = 0, visited: Size = 0 }

spec fn passes_part(call: RecursiveCall, matched: Int, passed: Int) -> Bool {
  0 <= matched < call.patterns.size and 0 <= passed < call.call.arguments.size and any field: Size {
    is_field(call.patterns[matched], call.call.arguments[passed], field)
      and not call.retyped.has(Part { matched, field, passed })
  }
}

// The rule for acceptance. `choice` has an argument for each function.
pub spec fn works(calls: [RecursiveCall], choice: [Size]) -> Bool {
  every call in calls {
    call.caller < choice.size
      and call.callee < choice.size
      and passes_part(call, choice[call.caller], choice[call.callee])
  }
}

spec fn is_true(calls: [RecursiveCall], objection: Objection) -> Bool {
  call = calls.get(objection.call) else return false
  match objection.matched {
    some(matched) => not passes_part(call, matched, objection.passed)
    none => every matched in 0..call.patterns.size {
      not passes_part(call, matched, objection.passed)
    }
  }
}

spec fn is_about(objection: Objection, argument: Int) -> Bool {
  objection.passed == argument and objection.matched is some(matched) and matched == argument
}

// Whether some call passes a direct part of its caller's `whole` as its callee's `part`.
spec fn feeds(calls: [RecursiveCall], whole: Argument, part: Argument) -> Bool {
  any call in calls {
    call.caller == whole.function
      and call.callee == part.function
      and passes_part(call, whole.position, part.position)
  }
}

// A trail has at most one argument of each function. Each but the first is chosen because an
// earlier one was, which is given a direct part of it.
spec fn is_trail(calls: [RecursiveCall], trail: [Argument]) -> Bool {
  trail.size > 0 and every at in 1..trail.size {
    (any earlier in 0..at { feeds(calls, trail[at], trail[earlier]) })
      and every earlier in 0..at { trail[earlier].function != trail[at].function }
  }
}

// Whether the arguments that an objection names are those that come of choosing this one.
spec fn bears_on(calls: [RecursiveCall], objection: Objection, start: Argument) -> Bool {
  call = calls.get(objection.call) else return false
  trail = objection.trail
  is_trail(calls, trail)
    and trail[0] == start
    and trail.has(Argument { function: call.callee, position: objection.passed })
    and if objection.matched is some(position) {
      trail.has(Argument { function: call.caller, position })
    } else {
      true
    }
}

// Whether each argument of one function has a true objection that bears on it.
pub spec fn rules_out(
  group_size: Int,
  calls: [RecursiveCall],
  function: Size,
  objections: [Objection],
) -> Bool {
  every argument, objection in objections {
    is_true(calls, objection)
      and bears_on(calls, objection, Argument { function, position: argument })
      and (group_size > 1 or is_about(objection, argument))
  }
}

// Whether a partial choice has just the arguments of a trail, which has no function twice.
spec fn holds(partial: [Size?], trail: [Argument]) -> Bool {
  (every at, each in trail {
    each.function < partial.size
      and partial[each.function] == each.position
      and every earlier in 0..at { trail[earlier].function != each.function }
  })
    and every function, chosen in partial {
      if chosen is some(position) { trail.has(Argument { function, position }) }
    }
}

spec fn completes(choice: [Size], trail: [Argument]) -> Bool {
  every each in trail { choice.get(each.function) == each.position }
}

// Whether a call shrinks the arguments that a trail has for its caller and its callee.
spec fn is_settled(calls: [RecursiveCall], at: Size, trail: [Argument]) -> Bool {
  calls.get(at) is some(call) and any whole in trail {
    any part in trail {
      call.caller == whole.function
        and call.callee == part.function
        and passes_part(call, whole.position, part.position)
    }
  }
}

spec fn are_wholes(call: RecursiveCall, passed: Size, wholes: [Size]) -> Bool {
  every matched: Size { wholes.has(matched) == passes_part(call, matched, passed) }
}

spec fn are_links(calls: [RecursiveCall], links: [Link]) -> Bool {
  links.size == calls.size and every at, link in links {
    link.caller == calls[at].caller
      and link.callee == calls[at].callee
      and every passed, known in link.wholes_cache {
        if known is some(wholes) { are_wholes(calls[at], passed, wholes.value) }
      }
  }
}

spec fn are_calls_of(calls: [RecursiveCall], calls_of: [List<Size>]) -> Bool {
  every at, call in calls { calls_of.get(call.callee) is some(listed) and listed.has(at) }
}

// Whether two searches are of the same group, and one has only gone further than the other.
spec fn Search.extends(self, before: Search) -> Bool {
  identical(@calls, before.calls)
    and @partial.size == before.partial.size
    and before.trail.is_prefix_of(@trail)
    and before.visited.is_prefix_of(@visited)
}

spec fn Search.has_settled_all_visited(self) -> Bool {
  every at in @visited { is_settled(@calls, at, @trail) }
}

// Whether no choice works that has all of a trail's arguments.
spec fn is_dead_end(calls: [RecursiveCall], trail: [Argument]) -> Bool {
  every choice: [Size] {
    if completes(choice, trail) { not works(calls, choice) }
  }
}

// `arities` has each function's number of arguments. The calls have to lead from every function to
// every other.
pub fn choose(arities: [Size], calls: [RecursiveCall]) -> SearchResult {
  require arities.size > 0
  require every call in calls { call.caller < arities.size and call.callee < arities.size }

  claim if result is :chosen(choice) { choice.size == arities.size and works(calls, choice) }

  // A group is refused only if no choice of its arguments works.
  claim if result is :refused(_) {
    every choice: [Size] {
      if choice.size == arities.size and choice[0] < arities[0] { not works(calls, choice) }
    }
  }

  claim if result is :refused(lists) {
    lists.size == arities.size and every at, list in lists {
      list.size == arities[at] and rules_out(arities.size, calls, at, list)
    }
  }

  var search = Search(arities.size, calls)
  var refusal = List<List<Objection>>()
  for function, arity in arities {
    invariant search.is_empty(arities.size, calls)
    invariant every choice: [Size] {
      if function > 0 and choice.size == arities.size and choice[0] < arities[0] {
        not works(calls, choice)
      }
    }

    var objections = List<Objection>()
    for argument in 0..arity {
      invariant search.is_empty(arities.size, calls)
      invariant every choice: [Size] {
        if choice.size == arities.size and choice[function] < argument { not works(calls, choice) }
      }

      search.add(Argument { function, position: argument })
      objections.push(search.complete() else return :chosen(search.choice()))
      search.retreat(Mark {})
    }

    refusal.push(objections)
  }

  :refused(refusal)
}

spec fn Search.is_empty(self, count: Size, calls: [RecursiveCall]) -> Bool {
  identical(@calls, calls) and @partial.size == count and @trail.size == 0 and @visited.size == 0
}

fn Search.new(count: Size, calls: [RecursiveCall]) -> Search {
  claim result.is_empty(count, calls)

  var calls_of = List.filled(count, List<Size>())
  for at, call in calls { calls_of[call.callee].push(at) }
  links = calls.map(call => Link {
    caller: call.caller,
    callee: call.callee,
    wholes_cache: List.filled(call.call.arguments.size, none),
  })

  Search { calls, links, calls_of, partial: List.filled(count, none) }
}

// Chooses the other functions' arguments, or else returns an objection to those it began with.
//
// It works back from callees to their callers. A variable is a part of only one argument, so a
// callee's choice settles its caller's, and the combinations needn't all be tried. Only a constant,
// such as `Zero`, can be a part of several.
fn Search.complete(edit self) -> Objection? {
  proved require is_trail(@calls, @trail) and @has_settled_all_visited()
  claim @extends(old self)
  claim if result is none { @has_settled_all_visited() and @waiting.is_empty() }
  claim if result is some(objection) {
    start = (old @trail)[0]
    is_true(@calls, objection)
      and bears_on(@calls, objection, start)
      and (@partial.size > 1 or is_about(objection, start.position))
  }

  claim if result is not none { is_dead_end(@calls, old @trail) }

  while @waiting.pop(is_earlier) is some(open) {
    invariant @extends(old self) and is_trail(@calls, @trail) and @has_settled_all_visited()
    invariant every choice: [Size] {
      if completes(choice, old @trail) and works(@calls, choice) { completes(choice, @trail) }
    }

    @visited.push(open)
    Link { caller, callee, .. } = @links[open]
    passed = @partial[callee] else panic("a waiting call's callee has an argument")
    matched = @partial[caller]
    wholes = @cached_wholes(open, passed)
    if matched is some(position) and wholes.has(position) { continue }
    if matched is not none or wholes.is_empty() {
      return Objection { call: open, passed, matched, trail: proof_only(@trail) }
    }

    // The last that's tried needs no way back, so a long ring takes no stack.
    spec before = self
    for tried, position in wholes[..wholes.size - 1] {
      invariant @extends(before) and @trail == before.trail and @visited == before.visited
      invariant every choice: [Size] {
        if completes(choice, @trail) and works(@calls, choice) {
          every at in 0..tried { choice[caller] != wholes[at] }
        }
      }

      mark = Mark { chosen: @trail.size, visited: @visited.size }
      @add(Argument { function: caller, position })
      if @complete() is none { return none }
      @retreat(mark)
    }

    @add(Argument { function: caller, position: wholes[wholes.size - 1] })
  }

  none
}

fn Search.add(edit self, argument: Argument) {
  proved require every each in @trail { each.function != argument.function }
  claim @extends(old self) and @trail == old @trail + [argument] and @visited == old @visited

  @partial[argument.function] = argument.position
  @trail.push(argument)
  for done, call in @calls_of[argument.function] {
    invariant every at in 0..done { @waiting.items().has(@calls_of[argument.function][at]) }

    @waiting.push(call, is_earlier)
  }
}

fn Search.retreat(edit self, mark: Mark) {
  proved require mark.chosen <= @trail.size and mark.visited <= @visited.size
  claim (old self).extends(self) and @trail.size == mark.chosen and @visited.size == mark.visited

  for argument in @trail[mark.chosen..] { @partial[argument.function] = none }
  @trail.truncate(mark.chosen)
  @waiting.retain(call => @partial[@links[call].callee] is not none, is_earlier)
  spec kept = @waiting.items()
  for done in mark.visited..@visited.size {
    invariant every each in kept { @waiting.items().has(each) }
    invariant every at in mark.visited..done {
      if @links.get(@visited[at]) is some(link) and @partial.get(link.callee) is some(some(_)) {
        @waiting.items().has(@visited[at])
      }
    }

    call = @visited[done]
    if @partial[@links[call].callee] is not none { @waiting.push(call, is_earlier) }
  }

  @visited.truncate(mark.visited)
}

// Calls are visited in the order that they're written, which decides the one that a refusal names.
fn is_earlier(call: Size, other: Size) -> Bool { call < other }

fn Search.choice(self) -> List<Size> {
  proved require @has_settled_all_visited() and @waiting.is_empty()
  claim result.size == @partial.size and works(@calls, result)

  @partial.map(each => each else panic("a group's functions all call each other"))
}

fn Search.cached_wholes(edit self, call: Size, passed: Size) -> Frozen<List<Size>> {
  claim @calls.get(call) is some(site) and are_wholes(site, passed, result.value)
  claim identical(self, Search { ..old self, links: @links })

  if @links[call].wholes_cache[passed] is some(known) { return known }
  found = Frozen.of(@calls[call].wholes(passed))
  @links[call].wholes_cache[passed] = found
  found
}

// The caller's arguments of which a call's argument is a direct part, from the left.
fn RecursiveCall.wholes(self, passed: Size) -> List<Size> {
  claim are_wholes(self, passed, result)

  var found = List<Size>()
  for matched in 0..@patterns.size {
    if @shrinks(matched, passed) { found.push(matched) }
  }

  found
}

fn RecursiveCall.shrinks(self, matched: Size, passed: Size) -> Bool {
  claim result == passes_part(self, matched, passed)

  @direct_part(matched, passed) is not none
}

pub fn RecursiveCall.direct_part(self, matched: Size, passed: Size) -> Part? {
  claim (result is not none) == passes_part(self, matched, passed)

  for field in repeated_fields(@patterns[matched], @call.arguments[passed]) {
    part = Part { matched, field, passed }
    if not @retyped.has(part) { return part }
  }

  none
}
