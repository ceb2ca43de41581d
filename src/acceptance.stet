// Decides which definitions can be translated, and words the refusals of the others.
import ./cases { Decision, Split }
import ./descent { Objection }
import ./groups { Group }
import ./program { FunctionId, Program }
import ./quote
import ./source { Offset, Problem, problem }

// All that the translation needs to know about an accepted group.
pub type Plan = plain(FunctionId, Decision) | recursive(List<Member>)

// A recursive function, whose cases begin with a split of the argument that shrinks.
pub data Member { id: FunctionId, name: Text, split: Split }

// Each plan comes after those of the functions that it calls.
pub data Verdicts {
  plans: List<Plan> = [],
  accepted: Set<FunctionId> = Set(),
  refusals: List<Problem> = [],
}

data Refusal { at: Offset, reason: Text, details: List<Problem> = [] }

pub fn judge(program: Program) -> Verdicts {
  var verdicts = Verdicts {}
  for group in groups.in_order(program) {
    plan = plan_for(program, group, verdicts.accepted) catch refusal {
      names = group.members.map(id => "`{id.name}`").join(", ")
      verdicts.refusals.push(problem(refusal.at, "refused {names}: {refusal.reason}"))
      verdicts.refusals.append(refusal.details)
      continue
    }

    verdicts.plans.push(plan)
    verdicts.accepted.extend(group.members)
  }

  verdicts
}

// A group's own faults are looked for first, so that one run reports as many as it can.
fn plan_for(program: Program, group: Group, accepted: Set<FunctionId>) -> Plan {
  plan = if group.recursive_calls.is_empty() {
    Plan.plain(group.members[0], complete_cases(program, group.members[0]))
  } else {
    recursive_plan(program, group)
  }

  if group.outside_calls.first_where(call => not accepted.has(call.callee)) is some(call) {
    fail Refusal { at: call.at, reason: "this calls `{call.callee.name}`, which was refused" }
  }

  plan
}

fn recursive_plan(program: Program, group: Group) -> Plan {
  arguments = shrinking_arguments(program, group)
  var members = List<Member>()
  for at, id in group.members {
    _ = complete_cases(program, id)
    split = cases.split_argument(program.schema, program.functions[id], arguments[at]) catch _ {
      panic("equations cover the same values, whichever argument is split first")
    }

    members.push(Member { id, name: id.name, split })
  }

  :recursive(members)
}

// Equations define a function only if every value matches one, and each is the first match of some.
fn complete_cases(program: Program, id: FunctionId) -> Decision {
  decision = cases.decide(program.schema, program.functions[id]) catch uncovered {
    missing = quote.with_patterns(program.schema, id.name, uncovered.patterns)
    fail Refusal { at: id.at, reason: "no equation covers `{missing}`" }
  }

  if cases.first_unreachable(program.schema, program.functions[id], decision) is some(number) {
    at = id.equations[number].at
    fail Refusal { at, reason: "earlier equations cover all that this one does" }
  }

  decision
}

fn shrinking_arguments(program: Program, group: Group) -> List<Size> {
  arities: List<Size> = group.members.map(id => id.parameters.size)
  match descent.choose(arities, group.recursive_calls) {
    :chosen(arguments) => arguments
    :refused(objections) => fail Refusal {
      at: group.members[0].at,
      reason: "no argument shrinks in every recursive call",
      details: offending_calls(program, group, objections),
    }
  }
}

// Writes a line for each argument of each member, at the call that rules it out.
fn offending_calls(program: Program, group: Group, objections: [List<Objection>]) -> List<Problem> {
  var lines = List<Problem>()
  for member, id in group.members {
    if id.parameters.is_empty() {
      for site in group.recursive_calls.filter(each => each.callee == member) {
        lines.push(problem(site.call.at, "  `{id.name}` has no argument that could shrink"))
      }
    }

    for argument, objection in objections[member] {
      reason = explain(program, group, objection)
      at = group.recursive_calls[objection.call].call.at
      lines.push(problem(at, "  argument {argument + 1} of `{id.name}`: {reason}"))
    }
  }

  lines
}

fn explain(program: Program, group: Group, objection: Objection) -> Text {
  site = group.recursive_calls[objection.call]
  passed = quote.expression(program, site.call.arguments[objection.passed])
  whole = match objection.matched {
    some(matched) => "`{quote.pattern(program.schema, site.patterns[matched])}`"
    none => "any argument of `{group.members[site.caller].name}`"
  }

  "`{quote.call(program, site.call)}` passes `{passed}`, which isn't a direct part of {whole}"
}
