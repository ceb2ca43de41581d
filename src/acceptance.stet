// Decides which definitions can be translated, and finds the fault in each of the others.
import ./cases { Decision, OutOfRoom, Room, Split, Uncovered }
import ./descent { Objection }
import ./families { Position }
import ./groups { Group, OutsideCall, calls }
import ./own_types
import ./parts { is_direct_part }
import ./placement { Place }
import ./program { Call, FunctionId, Pattern, Program }
import ./size { Ruler }
import ./written_out

// All that the translation needs to know about an accepted group.
pub type Plan = plain(FunctionId, Decision) | recursive(List<Member>)

// A recursive function, whose cases begin with a split of the argument that shrinks.
pub data Member { id: FunctionId, name: Text, split: Split, place: Place }

pub fn Member.is_on(self, subject: Position) -> Bool { @place.positions.has(subject) }

pub data Refusal { group: Group, fault: Fault }

pub type Fault =
  | uncovered(FunctionId, List<Pattern>)
  | unreachable(FunctionId, equation: Size)
  | no_descent(List<List<Objection>>)
  | changes_type(call: Size)
  | calls_refused(OutsideCall)
  | too_large(FunctionId)

// Each plan comes after those of the functions that it calls.
pub data Verdicts {
  plans: List<Plan> = [],
  accepted: Set<FunctionId> = Set(),
  refusals: List<Refusal> = [],
}

pub spec fn Plan.has(self, id: FunctionId) -> Bool {
  match self {
    :plain(only, _) => only == id
    :recursive(members) => any member in members { member.id == id }
  }
}

pub spec fn is_planned(plans: [Plan], id: FunctionId) -> Bool {
  any plan in plans { plan.has(id) }
}

// The rule for acceptance, on the equations themselves: each call of `callee` in those of `caller`
// passes, as its argument `passed`, a direct part of the equation's pattern `matched`.
pub spec fn shrinks(
  program: Program,
  caller: FunctionId,
  matched: Size,
  callee: FunctionId,
  passed: Size,
) -> Bool {
  function = program.functions.get(Int(caller)) else return false
  every equation in function.equations {
    every call: Call {
      if equation.body.has_call(call) and call.callee == callee {
        equation.patterns.get(matched) is some(whole)
          and call.arguments.get(passed) is some(part)
          and is_direct_part(whole, part)
      }
    }
  }
}

spec fn all_shrink(program: Program, members: [FunctionId], choice: [Size]) -> Bool {
  choice.size == members.size and every i, caller in members {
    every j, callee in members { shrinks(program, caller, choice[i], callee, choice[j]) }
  }
}

pub spec fn Member.is_sound(self, program: Program) -> Bool {
  program.functions.get(Int(@id)) is some(function)
    and @name == function.name
    and @split.fits(function.parameters)
    and @place.suits(program.schema, function.parameters[@split.slot])
    and @split.names_each_field(program.schema)
    and cases.decides(program.schema, :split(@split), function)
}

// Whether a plan's cases are those of its equations, and all of its recursive calls shrink.
pub spec fn Plan.is_sound(self, program: Program) -> Bool {
  match self {
    :plain(id, decision) => program.functions.get(Int(id)) is some(function)
      and cases.decides(program.schema, decision, function)
      and not calls(program, id, id)
    :recursive(members) => every i, caller in members {
      caller.is_sound(program) and every j, callee in members {
        (i == j or caller.id != callee.id)
          and caller.place.family == callee.place.family
          and shrinks(program, caller.id, caller.split.slot, callee.id, callee.split.slot)
      }
    }
  }
}

// Whether each plan is sound, and calls only its own functions and those of earlier plans. So no
// cycle of calls escapes the rule, however the groups were found.
pub spec fn are_sound(program: Program, plans: [Plan]) -> Bool {
  every at, plan in plans {
    plan.is_sound(program) and every caller: FunctionId {
      every callee: FunctionId {
        if plan.has(caller) and calls(program, caller, callee) {
          any earlier in 0..at + 1 { plans[earlier].has(callee) }
        }
      }
    }
  }
}

// Whether some functions really have this fault, if `accepted` has all those that were accepted.
spec fn is_real(program: Program, group: Group, fault: Fault, accepted: Set<FunctionId>) -> Bool {
  match fault {
    :uncovered(id, patterns) => group.members.has(id)
      and program.functions.get(Int(id)) is some(function)
      and cases.is_uncovered(program.schema, function, patterns)
    :unreachable(id, number) => group.members.has(id)
      and program.functions.get(Int(id)) is some(function)
      and number < function.equations.size
      and cases.is_unreachable(program.schema, function, number)
    :no_descent(lists) => cannot_shrink(program, group) and objects_to_all(program, group, lists)
    :changes_type(call) => group.has_real_calls(program)
      and group.recursive_calls.get(call) is some(site)
      and not site.call.instance.is_empty()  // That its types differ is only tested.
    :calls_refused(outside) => not accepted.has(outside.callee)
      and not group.members.has(outside.callee)
      and any id in group.members { calls(program, id, outside.callee) }
    :too_large(_) => true  // Sizes are only tested.
  }
}

// Whether each choice fails at a call that doesn't repeat a field, or only does so at another type.
spec fn cannot_shrink(program: Program, group: Group) -> Bool {
  every choice: [Size] {
    if are_arguments(program, group.members, choice) {
      not descent.works(group.recursive_calls, choice)
        and (not all_shrink(program, group.members, choice)
          or any site in group.recursive_calls { site.retyped.size > 0 })
    }
  }
}

spec fn are_arguments(program: Program, members: [FunctionId], choice: [Size]) -> Bool {
  choice.size == members.size and every at, id in members {
    program.functions.get(Int(id)) is some(function) and choice[at] < function.parameters.size
  }
}

// Whether each argument of each member has an objection, to a call that's in the equations.
pub spec fn objects_to_all(program: Program, group: Group, lists: [List<Objection>]) -> Bool {
  group.has_real_calls(program)
    and lists.size == group.members.size
    and every at, id in group.members {
      program.functions.get(Int(id)) is some(function)
        and lists[at].size == function.parameters.size
        and descent.rules_out(lists.size, group.recursive_calls, at, lists[at])
    }
}

// Whether each function so far has just one verdict.
spec fn Verdicts.covers(self, judged: [Group]) -> Bool {
  every id: FunctionId {
    is_refused = any refusal in @refusals { refusal.group.members.has(id) }
    @accepted.has(id) == is_planned(@plans, id)
      and (@accepted.has(id) or is_refused) == (any group in judged { group.members.has(id) })
      and not (@accepted.has(id) and is_refused)
  }
}

pub fn judge(program: Program) -> Verdicts {
  claim are_sound(program, result.plans)
  claim every refusal in result.refusals {
    is_real(program, refusal.group, refusal.fault, result.accepted)
  }

  // Each function is either accepted, with a plan, or refused.
  claim every id: FunctionId {
    result.accepted.has(id) == is_planned(result.plans, id)
      and (any refusal in result.refusals { refusal.group.members.has(id) })
        == (Int(id) < program.functions.size and not result.accepted.has(id))
  }

  all = groups.in_order(program)
  ruler = Ruler(program, size.max_bytes)
  var verdicts = Verdicts {}
  for at, written in all {
    invariant verdicts.covers(all[..at]) and are_sound(program, verdicts.plans)
    invariant every refusal in verdicts.refusals {
      is_real(program, refusal.group, refusal.fault, verdicts.accepted)
        and (refusal.fault is not :calls_refused(_)
          or (refusal.fault is :calls_refused(outside)
            and any earlier in 0..at { all[earlier].members.has(outside.callee) }))
    }

    group = written_out.group_to_judge(program, written)
    plan = plan_for(program, group, verdicts.accepted, ruler) catch fault {
      verdicts.refusals.push(Refusal { group, fault })
      continue
    }

    verdicts.plans.push(plan)
    verdicts.accepted.extend(group.members)
  }

  verdicts
}

// A group's own faults are looked for first, so that one run reports as many as it can.
fn plan_for(program: Program, group: Group, accepted: Set<FunctionId>, ruler: Ruler) -> Plan {
  proved require group.is_whole(program)
  claim if succeeds { result.is_sound(program) }
  claim if succeeds {
    every id: FunctionId { result.has(id) == group.members.has(id) }
  }

  claim if succeeds {
    every caller in group.members {
      every callee: FunctionId {
        if calls(program, caller, callee) { group.members.has(callee) or accepted.has(callee) }
      }
    }
  }

  claim if fails fault { is_real(program, group, fault, accepted) }
  claim if fails :calls_refused(outside) { group.outside_calls.has(outside) }

  // Each member's definition has the cases of all of them, so they share the room.
  var room = Room { bytes: ruler.limit }
  plan = if group.recursive_calls.is_empty() {
    [id] = group.members else panic("functions share a group only if they call each other")
    Plan.plain(id, complete_cases(program, id, edit room))
  } else {
    Plan.recursive(recursive_members(program, group, edit room))
  }

  ruler.check(plan) catch large { fail Fault.too_large(large.function) }
  if group.outside_calls.first_where(call => not accepted.has(call.callee)) is some(call) {
    fail Fault.calls_refused(call)
  }

  plan
}

fn recursive_members(program: Program, group: Group, edit room: Room) -> List<Member> {
  proved require group.is_whole(program)
  claim if succeeds {
    result.map(member => member.id) == group.members and Plan.recursive(result).is_sound(program)
  }

  claim if fails fault {
    fault is not :calls_refused(_) and is_real(program, group, fault, Set())
  }

  arguments = shrinking_arguments(program, group)
  shared = own_types.share_variables(program, group, arguments) catch e {
    fail Fault.changes_type(e.call)
  }

  places = placement.places(program, group.members, arguments, shared)
  var members = List<Member>()
  for at, id in group.members {
    invariant members.size == at and every done, member in members {
      member.id == group.members[done]
        and member.split.slot == arguments[done]
        and member.place == places[done]
        and member.is_sound(program)
    }

    split = complete_split(program, id, arguments[at], edit room)
    members.push(Member { id, name: id.name, split, place: places[at] })
  }

  members
}

// Equations define a function only if every value matches one, and each is the first match of some.
fn complete_cases(program: Program, id: FunctionId, edit room: Room) -> Decision {
  decision = cases.decide(program.schema, program.functions[id], edit room) catch e {
    match e {
      Uncovered(missing) => fail Fault.uncovered(id, missing.patterns)
      OutOfRoom(_) => fail Fault.too_large(id)
    }
  }

  check_reachable(program, id, decision)
  decision
}

fn complete_split(program: Program, id: FunctionId, argument: Size, edit room: Room) -> Split {
  split = cases.split_argument(program.schema, program.functions[id], argument, edit room) catch e {
    match e {
      Uncovered(missing) =>
        fail Fault.uncovered(id, first_missing(program, id) else missing.patterns)
      OutOfRoom(_) => fail Fault.too_large(id)
    }
  }

  check_reachable(program, id, :split(split))
  split
}

// The case that's missing first in the equations' own order, unless that order has too many.
fn first_missing(program: Program, id: FunctionId) -> List<Pattern>? {
  var room = Room { bytes: size.max_bytes }
  _ = cases.decide(program.schema, program.functions[id], edit room) catch e {
    return if e is Uncovered(missing) { missing.patterns } else { none }
  }

  panic("equations cover the same values, whichever argument is split first")
}

fn check_reachable(program: Program, id: FunctionId, decision: Decision) {
  proved require program.functions.get(Int(id)) is some(function)
    and cases.decides(program.schema, decision, function)

  if cases.first_unreachable(program.schema, program.functions[id], decision) is some(number) {
    fail Fault.unreachable(id, number)
  }
}

fn shrinking_arguments(program: Program, group: Group) -> List<Size> {
  proved require group.is_whole(program)
  claim if succeeds { all_shrink(program, group.members, result) }
  claim if fails fault {
    fault is :no_descent(lists)
      and cannot_shrink(program, group)
      and objects_to_all(program, group, lists)
  }

  match descent.choose(group.arities(program), group.recursive_calls) {
    :chosen(arguments) => arguments
    :refused(objections) => fail Fault.no_descent(objections)
  }
}
