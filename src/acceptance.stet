// Decides whether a definition can be translated, and words the refusal if it can't.
import ./cases
import ./program { FunctionId, Program }
import ./quote
import ./source { Offset, Problem, problem }

// Equations define a function only if every value matches one, and each is the first match of some.
pub fn coverage_problem(program: Program, id: FunctionId) -> Problem? {
  decision = cases.decide(program.schema, program.functions[id]) catch uncovered {
    missing = quote.with_patterns(program.schema, id.name, uncovered.patterns)
    return refused(id.name, id.at, "no equation covers `{missing}`")
  }

  used = Set.of(decision.equations())
  for number, equation in id.equations {
    if not used.has(number) {
      return refused(id.name, equation.at, "earlier equations cover all that this one does")
    }
  }

  none
}

fn refused(name: Str, at: Offset, reason: Str) -> Problem {
  problem(at, "`{name}` is refused: {reason}")
}
