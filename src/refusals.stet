// Words the refusals.
import ./acceptance { Refusal }
import ./descent { Objection }
import ./groups { Group }
import ./program { Program }
import ./quote
import ./source { Offset, Problem, problem }

pub fn lines(program: Program, refusal: Refusal) -> List<Problem> {
  group = refusal.group
  match refusal.fault {
    :uncovered(id, patterns) => {
      missing = quote.with_patterns(program.schema, id.name, patterns)
      [heading(program, group, id.at, "no equation covers `{missing}`")]
    }
    :unreachable(id, number) => {
      [
        heading(
          program,
          group,
          id.equations[number].at,
          "earlier equations cover all that this one does",
        ),
      ]
    }
    :calls_refused(call) => {
      [heading(program, group, call.at, "this calls `{call.callee.name}`, which was refused")]
    }
    :no_descent(objections) => {
      reason = "no argument shrinks in every recursive call"
      [heading(program, group, group.members[0].at, reason)]
        + offending_calls(program, group, objections)
    }
  }
}

fn heading(program: Program, group: Group, at: Offset, reason: Str) -> Problem {
  names = group.members.map(id => "`{id.name}`").join(", ")
  problem(at, "refused {names}: {reason}")
}

// Writes a line for each argument of each member, at the call that rules it out.
fn offending_calls(program: Program, group: Group, objections: [List<Objection>]) -> List<Problem> {
  var lines = List<Problem>()
  for member, id in group.members {
    if id.parameters.is_empty() {
      for site in group.recursive_calls.filter(each => each.callee == member) {
        lines.push(problem(site.call.at, "  `{id.name}` has no argument that could shrink"))
      }
    }

    for argument, objection in objections[member] {
      reason = explain(program, group, objection)
      at = group.recursive_calls[objection.call].call.at
      lines.push(problem(at, "  argument {argument + 1} of `{id.name}`: {reason}"))
    }
  }

  lines
}

fn explain(program: Program, group: Group, objection: Objection) -> Text {
  site = group.recursive_calls[objection.call]
  passed = quote.expression(program, site.call.arguments[objection.passed])
  whole = match objection.matched {
    some(matched) => "`{quote.pattern(program.schema, site.patterns[matched])}`"
    none => "any argument of `{group.members[site.caller].name}`"
  }

  "`{quote.call(program, site.call)}` passes `{passed}`, which isn't a direct part of {whole}"
}
