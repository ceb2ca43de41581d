// Words the refusals.
import ./acceptance { Refusal }
import ./descent { Objection, RecursiveCall }
import ./groups { Group }
import ./program { FunctionId, Program }
import ./quote
import ./size
import ./source { Offset, Problem, problem }

// Whether some line begins with an argument's number and function, and is at this call.
spec fn has_line(lines: [Problem], name: Str, argument: Size, site: RecursiveCall) -> Bool {
  any line in lines {
    line.at == site.call.at and line.message.starts_with("  argument {argument + 1} of `{name}`: ")
  }
}

spec fn names_calls_of(
  program: Program,
  group: Group,
  id: FunctionId,
  objections: [Objection],
  lines: [Problem],
) -> Bool {
  every argument, objection in objections {
    program.functions.get(Int(id)) is some(function)
      and group.recursive_calls.get(objection.call) is some(site)
      and has_line(lines, function.name, argument, site)
  }
}

// Whether each argument of each member has a line, at the call that its objection is to.
spec fn names_each_call(
  program: Program,
  group: Group,
  objections: [List<Objection>],
  lines: [Problem],
) -> Bool {
  every member, id in group.members {
    member < objections.size and names_calls_of(program, group, id, objections[member], lines)
  }
}

pub fn lines(program: Program, refusal: Refusal) -> List<Problem> {
  claim result.size > 0
  claim if refusal.fault is :no_descent(objections) {
    names_each_call(program, refusal.group, objections, result)
  }

  group = refusal.group
  match refusal.fault {
    :uncovered(id, patterns) => {
      missing = quote.with_patterns(program.schema, id.name, patterns)
      [heading(program, group, id.at, "no equation covers `{missing}`")]
    }
    :unreachable(id, number) => {
      [
        heading(
          program,
          group,
          id.equations[number].at,
          "earlier equations cover all that this one does",
        ),
      ]
    }
    :changes_type(number) => {
      call = group.recursive_calls[number].call
      reason = "`{quote.call(program, call)}` changes type"
      rule = "a recursive call has to use `{call.callee.name}` at its own signature's type"
      [heading(program, group, call.at, "{reason}: {rule}")]
    }
    :calls_refused(call) => {
      [heading(program, group, call.at, "this calls `{call.callee.name}`, which was refused")]
    }
    :too_large(id) => {
      reason = "the translation of `{id.name}` would be too large, at over {size.max_megabytes} MB"
      [heading(program, group, id.at, "{reason}: split it into smaller functions")]
    }
    :no_descent(objections) => {
      reason = "no argument shrinks in every recursive call"
      [heading(program, group, group.members[0].at, reason)]
        + offending_calls(program, group, objections)
    }
  }
}

fn heading(program: Program, group: Group, at: Offset, reason: Str) -> Problem {
  names = group.members.map(id => "`{id.name}`").join(", ")
  problem(at, "refused {names}: {reason}")
}

// Writes a line for each argument of each member, at the call that rules it out.
fn offending_calls(program: Program, group: Group, objections: [List<Objection>]) -> List<Problem> {
  claim names_each_call(program, group, objections, result)

  var lines = List<Problem>()
  for member, id in group.members {
    if id.parameters.is_empty() {
      lines.append(lines_without_arguments(program, group, member))
    }

    lines.append(lines_for_arguments(program, group, id, objections[member]))
  }

  lines
}

fn lines_without_arguments(program: Program, group: Group, member: Size) -> List<Problem> {
  name = group.members[member].name

  // The copies of a call that a `let` names are all written in one place.
  places = group.recursive_calls.filter(site => site.callee == member).map(site => site.call.at)
  Set.of(places).map(at => problem(at, "  `{name}` has no argument that could shrink"))
}

fn lines_for_arguments(
  program: Program,
  group: Group,
  id: FunctionId,
  objections: [Objection],
) -> List<Problem> {
  claim names_calls_of(program, group, id, objections, result)

  var lines = List<Problem>()
  for argument, objection in objections {
    reason = explain(program, group, objection)
    at = group.recursive_calls[objection.call].call.at
    lines.push(problem(at, "  argument {argument + 1} of `{id.name}`: {reason}"))
  }

  lines
}

fn explain(program: Program, group: Group, objection: Objection) -> Text {
  site = group.recursive_calls[objection.call]
  passed = quote.expression(program, site.call.arguments[objection.passed])
  whole = match objection.matched {
    some(matched) => "`{quote.pattern(program.schema, site.patterns[matched])}`"
    none => "any argument of `{group.members[site.caller].name}`"
  }

  is_retyped = site.retyped.any(part => {
    part.passed == objection.passed
      and (objection.matched is none or objection.matched == part.matched)
  })

  hint = if is_retyped { ", where it has another type" } else { "" }
  "`{quote.call(program, site.call)}` passes `{passed}`, which isn't a direct part of {whole}{hint}"
}
