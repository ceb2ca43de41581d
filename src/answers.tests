// Runs a program's text through all but the command itself, for the tests of any module.
import scan
import ./report
import ./source { Problem }

// Each message starts with its line and column, as in "3:15: refused `f`: ...". The last section
// of the output is the last example, or else the last definition.
pub data Answer { output: Text, last_section: Text, messages: List<Text> }

// Fails if the text has a mistake.
pub fn answer_to(text: Str) -> Answer {
  found = report.of(text)
  Answer {
    output: found.output(),
    last_section: found.sections.last() else "",
    messages: found.problems.map(problem => located(text, problem)),
  }
}

// The answer to a text that has to be accepted, with equal values both ways.
pub fn accepted(text: Str) -> Answer {
  answer = answer_to(text)
  expect answer.messages == []
  answer
}

// The mistake that ends the run, with its line and column.
pub fn mistake_in(text: Str) -> Text? {
  _ = report.of(text) catch mistake { return located(text, mistake) }
  none
}

fn located(text: Str, problem: Problem) -> Text {
  position = scan.position(text, problem.at)
  "{position.line}:{position.column}: {problem.message}"
}
