// Works out all that the command has to say about an input.
import ./syntax

pub data Report { sections: List<Text> = [] }

// Fails with the first mistake, if the input isn't a well-formed program.
pub fn of(text: Str) -> Report {
  _ = syntax.parse(text)
  Report {}
}

pub fn Report.output(self) -> Text { @sections.map(section => "{section}\n").join("\n") }
