// Works out all that the command has to say about an input.
import ./principles
import ./schema { Schema }
import ./syntax

pub data Report { sections: List<Text> = [] }

// Fails with the first mistake, if the input isn't a well-formed program.
pub fn of(text: Str) -> Report {
  schema = Schema(syntax.parse(text).types)
  Report { sections: schema.families.flat_map(family => principles.sections(schema, family)) }
}

pub fn Report.output(self) -> Text { @sections.map(section => "{section}\n").join("\n") }
