// Works out all that the command has to say about an input.
import ./by_equations
import ./by_folds
import ./core_text
import ./kernel { Library }
import ./principles
import ./program { Example, Program }
import ./quote
import ./refusals
import ./schema { Schema }
import ./source { Problem, problem }
import ./translate
import ./translation { Translation }

pub data Report { sections: List<Text> = [], problems: List<Problem> = [] }

// Fails with the first mistake, if the input isn't a well-formed program.
pub fn of(text: Str) -> Report {
  claim if succeeds { identical(result, on(Translation(text))) }

  on(Translation(text))
}

fn on(translation: Translation) -> Report {
  spec schema = translation.program.schema

  // Each refusal, each family of types and each definition is reported.
  claim every refusal in translation.verdicts.refusals {
    every line in refusals.lines(translation.program, refusal) { result.problems.has(line) }
  }

  claim every family in schema.families {
    every section in principles.sections(schema, family) { result.sections.has(section) }
  }

  claim every _, definition in translation.library.definitions {
    result.sections.has(core_text.of(schema, translation.library, definition))
  }

  Translation { program, verdicts, library } = translation
  var report = Report {
    sections: family_sections(program.schema) + definition_sections(program.schema, library),
    problems: verdicts.refusals.flat_map(each => refusals.lines(program, each)),
  }

  for example in program.examples { report.add_example(program, library, example) }

  report
}

fn family_sections(schema: Schema) -> List<Text> {
  claim every family in schema.families {
    every section in principles.sections(schema, family) { result.has(section) }
  }

  schema.families.flat_map(family => principles.sections(schema, family))
}

fn definition_sections(schema: Schema, library: Library) -> List<Text> {
  claim result.size == library.definitions.size
  claim every _, definition in library.definitions {
    result.has(core_text.of(schema, library, definition))
  }

  library.definitions.map((_, definition) => core_text.of(schema, library, definition))
}

pub fn Report.output(self) -> Text { @sections.map(section => "{section}\n").join("\n") }

fn Report.add_example(edit self, program: Program, library: Library, example: Example) {
  claim (old @sections).is_prefix_of(@sections) and (old @problems).is_prefix_of(@problems)

  // A refused function has no fold, and its equations may never finish.
  if first_refused(program, library, example) is some(name) {
    return @problems.push(problem(example.at, "skipped this example: `{name}` was refused"))
  }

  schema = program.schema
  direct = by_equations.evaluate(program, example.expression).written(schema)
  term = translate.example(program, example.expression)
  folded = by_folds.evaluate(schema, library, term).written(schema)
  heading = "example {quote.expression(program, example.expression)}"
  @sections.push("{heading}\n  by equations: {direct}\n  by folds:     {folded}")
  if direct != folded {
    @problems.push(problem(example.at, "the two values differ, which is a bug in this translator"))
  }
}

fn first_refused(program: Program, library: Library, example: Example) -> Text? {
  called: List<Text> = example.expression.calls().map(call => call.callee.name)
  called.first_where(name => not library.definitions.has(name))
}
