// Decides which definitions can be translated, and finds the fault in each of the others.
import ./cases { Decision, Split }
import ./descent { Objection }
import ./groups { Group, Use }
import ./program { FunctionId, Pattern, Program }

// All that the translation needs to know about an accepted group.
pub type Plan = plain(FunctionId, Decision) | recursive(List<Member>)

// A recursive function, whose cases begin with a split of the argument that shrinks.
pub data Member { id: FunctionId, name: Text, split: Split }

pub data Refusal { group: Group, fault: Fault }

pub type Fault =
  | uncovered(FunctionId, List<Pattern>)
  | unreachable(FunctionId, equation: Size)
  | no_descent(List<List<Objection>>)
  | calls_refused(Use)

// Each plan comes after those of the functions that it calls.
pub data Verdicts {
  plans: List<Plan> = [],
  accepted: Set<FunctionId> = Set(),
  refusals: List<Refusal> = [],
}

pub fn judge(program: Program) -> Verdicts {
  var verdicts = Verdicts {}
  for group in groups.in_order(program) {
    plan = plan_for(program, group, verdicts.accepted) catch fault {
      verdicts.refusals.push(Refusal { group, fault })
      continue
    }

    verdicts.plans.push(plan)
    verdicts.accepted.extend(group.members)
  }

  verdicts
}

// A group's own faults are looked for first, so that one run reports as many as it can.
fn plan_for(program: Program, group: Group, accepted: Set<FunctionId>) -> Plan {
  plan = if group.recursive_calls.is_empty() {
    [id] = group.members else panic("functions share a group only if they call each other")
    Plan.plain(id, complete_cases(program, id))
  } else {
    Plan.recursive(recursive_members(program, group))
  }

  if group.outside_calls.first_where(call => not accepted.has(call.callee)) is some(call) {
    fail Fault.calls_refused(call)
  }

  plan
}

fn recursive_members(program: Program, group: Group) -> List<Member> {
  arguments = shrinking_arguments(program, group)
  var members = List<Member>()
  for at, id in group.members {
    _ = complete_cases(program, id)
    split = cases.split_argument(program.schema, program.functions[id], arguments[at]) catch _ {
      panic("equations cover the same values, whichever argument is split first")
    }

    members.push(Member { id, name: id.name, split })
  }

  members
}

// Equations define a function only if every value matches one, and each is the first match of some.
fn complete_cases(program: Program, id: FunctionId) -> Decision {
  decision = cases.decide(program.schema, program.functions[id]) catch uncovered {
    fail Fault.uncovered(id, uncovered.patterns)
  }

  if cases.first_unreachable(program.schema, program.functions[id], decision) is some(number) {
    fail Fault.unreachable(id, number)
  }

  decision
}

fn shrinking_arguments(program: Program, group: Group) -> List<Size> {
  arities: List<Size> = group.members.map(id => id.parameters.size)
  match descent.choose(arities, group.recursive_calls) {
    :chosen(arguments) => arguments
    :refused(objections) => fail Fault.no_descent(objections)
  }
}
