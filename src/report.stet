// Works out all that the command has to say about an input.
import ./acceptance { Plan }
import ./core_text
import ./kernel { Library }
import ./principles
import ./program { Program }
import ./resolve
import ./source { Problem }
import ./syntax
import ./translate

pub data Report { sections: List<Text> = [], problems: List<Problem> = [] }

// Fails with the first mistake, if the input isn't a well-formed program.
pub fn of(text: Str) -> Report {
  program = resolve.file(syntax.parse(text))
  verdicts = acceptance.judge(program)
  library = checked_library(program, verdicts.plans)
  var report = Report { problems: verdicts.refusals }
  for family in program.schema.families {
    report.sections.append(principles.sections(program.schema, family))
  }

  for _, definition in library.definitions {
    report.sections.push(core_text.of(program.schema, library, definition))
  }

  report
}

pub fn Report.output(self) -> Text { @sections.map(section => "{section}\n").join("\n") }

fn checked_library(program: Program, plans: [Plan]) -> Library {
  var library = Library()
  for plan in plans {
    for definition in translate.definitions(program, plan) {
      library.admit(program.schema, definition) catch _ { panic("the core rejected a translation") }
    }
  }

  library
}
