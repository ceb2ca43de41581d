// Works out all that the command has to say about an input.
import ./principles
import ./resolve
import ./syntax

pub data Report { sections: List<Text> = [] }

// Fails with the first mistake, if the input isn't a well-formed program.
pub fn of(text: Str) -> Report {
  schema = resolve.file(syntax.parse(text)).schema
  Report { sections: schema.families.flat_map(family => principles.sections(schema, family)) }
}

pub fn Report.output(self) -> Text { @sections.map(section => "{section}\n").join("\n") }
