// Works out all that the command has to say about an input.
import ./acceptance
import ./core_text
import ./principles
import ./resolve
import ./source { Problem }
import ./syntax
import ./translate

pub data Report { sections: List<Text> = [], problems: List<Problem> = [] }

// Fails with the first mistake, if the input isn't a well-formed program.
pub fn of(text: Str) -> Report {
  program = resolve.file(syntax.parse(text))
  verdicts = acceptance.judge(program)
  library = translate.library(program, verdicts.plans)
  var report = Report { problems: verdicts.refusals }
  for family in program.schema.families {
    report.sections.append(principles.sections(program.schema, family))
  }

  for _, definition in library.definitions {
    report.sections.push(core_text.of(program.schema, library, definition))
  }

  report
}

pub fn Report.output(self) -> Text { @sections.map(section => "{section}\n").join("\n") }
