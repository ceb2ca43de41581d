// Works out all that the command has to say about an input.
import ./by_equations
import ./by_folds
import ./core_text
import ./kernel { Library }
import ./principles
import ./program { Example, Program }
import ./quote
import ./refusals
import ./source { Problem, problem }
import ./translate
import ./translation { Translation }

pub data Report { sections: List<Text> = [], problems: List<Problem> = [] }

// Fails with the first mistake, if the input isn't a well-formed program.
pub fn of(text: Str) -> Report {
  Translation { program, verdicts, library } = Translation(text)
  var report = Report {
    problems: verdicts.refusals.flat_map(each => refusals.lines(program, each)),
  }

  for family in program.schema.families {
    report.sections.append(principles.sections(program.schema, family))
  }

  for _, definition in library.definitions {
    report.sections.push(core_text.of(program.schema, library, definition))
  }

  for example in program.examples { report.add_example(program, library, example) }
  report
}

pub fn Report.output(self) -> Text { @sections.map(section => "{section}\n").join("\n") }

fn Report.add_example(edit self, program: Program, library: Library, example: Example) {
  // A refused function has no fold, and its equations may never finish.
  if first_refused(program, library, example) is some(name) {
    return @problems.push(problem(example.at, "skipped this example: `{name}` was refused"))
  }

  schema = program.schema
  direct = by_equations.evaluate(program, example.expression).written(schema)
  term = translate.example(program, example.expression)
  folded = by_folds.evaluate(schema, library, term).written(schema)
  heading = "example {quote.expression(program, example.expression)}"
  @sections.push("{heading}\n  by equations: {direct}\n  by folds:     {folded}")
  if direct != folded {
    @problems.push(problem(example.at, "the two values differ, which is a bug in this translator"))
  }
}

fn first_refused(program: Program, library: Library, example: Example) -> Text? {
  called: List<Text> = example.expression.calls().map(call => call.callee.name)
  called.first_where(name => not library.definitions.has(name))
}
