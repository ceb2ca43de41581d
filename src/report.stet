// Works out all that the command has to say about an input.
import ./acceptance
import ./principles
import ./resolve
import ./source { Problem }
import ./syntax

pub data Report { sections: List<Text> = [], problems: List<Problem> = [] }

// Fails with the first mistake, if the input isn't a well-formed program.
pub fn of(text: Str) -> Report {
  program = resolve.file(syntax.parse(text))
  verdicts = acceptance.judge(program)
  var report = Report { problems: verdicts.refusals }
  for family in program.schema.families {
    report.sections.append(principles.sections(program.schema, family))
  }

  report
}

pub fn Report.output(self) -> Text { @sections.map(section => "{section}\n").join("\n") }
