import ./acceptance
import ./generator
import ./let_generator
import ./reference { Reference }
import ./samples { program_of }

test "an example whose two values differ is reported" {
  program = program_of("n : Nat; n = 1; example n")
  other = program_of("n : Nat; n = 2")
  var report = Report {}
  report.add_example(
    program,
    translate.library(other, acceptance.judge(other).plans),
    program.examples[0],
  )
  expect report.output() == "example n\n  by equations: 1\n  by folds:     2\n"
  expect report.problems.size == 1
}

test "a damaged program gets a report or a mistake, and never a panic" (position: u16, piece: u8) {
  original = if each(true, false) { sample.utf8_lossy() } else { generic_sample.utf8_lossy() }
  pieces = ["", " ", "\n", "(", ")", "_", " x ", "0", " Nil ", " Nat ", "|", "=", "--", "é"]
  at = Int(position) * 7919 % original.size
  damaged = "{original[..at]}{pieces[Int(piece) % pieces.size]}{original[at + 1..]}"
  problems: List<Problem> = (of(damaged).problems) catch mistake { [mistake] }
  expect problems.all(each => each.at <= damaged.size)
}

const sample: [u8] = embed "../examples/trees.eq"
const generic_sample: [u8] = embed "../examples/rose.eq"

test "the sample's printed folds give its values to an independent reader" {
  text = sample.utf8_lossy().replace("Succ", "S").replace("Zero", "Z")
  var reader = Reference(if each(true, false) { of(text).output() } else { text })
  expect reader.value_of("add 2 3", 9999) == "5"
  expect reader.value_of("odd 7", 9999) == "True"
  expect reader.value_of("last 0 (reverse_onto Nil (Cons 1 (Cons 2 Nil)))", 9999) == "1"
  expect reader.value_of("labels (Node 1 (More (Node 2 Empty) Empty)) Nil", 9999)
    == "Cons 1 (Cons 2 Nil)"
}

// Checks that a random program is accepted, and that four ways of evaluating each example agree:
// the program's two, and the reference's on the equations and on the printed folds. Returns the
// output, and the share of the examples that were small enough to try.
fn check_random_program(
  seed: Int,
  is_generic: Bool = false,
  has_lets: Bool = false,
) -> (Text, F64) {
  made = generator.program(seed, is_generic)
  var equations = Reference(made.definitions), expected = List<(Text, Text)>()
  for example in made.examples {
    // Nested recursion can make a value that's too large to write out.
    value = equations.value_of(example, 5_000) catch _ { continue }
    expected.push((example, value))
  }

  definitions = if has_lets {
    let_generator.with_lets(made.definitions, seed)
  } else {
    made.definitions
  }

  report = of(definitions + expected.map(((example, _)) => "example {example}\n").join(""))
  expect report.problems == []
  var printed = Reference(report.output())
  for at, section in report.sections.last_items(expected.size) {
    (example, value) = expected[at]
    expect section.ends_with("\n  by equations: {value}\n  by folds:     {value}")
    expect printed.value_of(example, 5_000_000) == value
  }

  (report.output(), F64(expected.size) / F64(made.examples.size))
}

test "a random program's folds give the values of its equations" (seed: Int) {
  _ = check_random_program(seed, each(false, true))
}

test "a random program with `let` has the values of the one that's written out by hand" (
  seed: Int,
) {
  _ = check_random_program(seed, each(false, true), has_lets: true)
}

test "random programs reach the hard cases, and few of their examples are too large" {
  set_time_limit(120s)
  runs = List.filled_by(1000, seed => check_random_program(seed))
  expect runs.sum(run => run.1) > 980.0
  expect runs.count(run => run.0.contains("(rec_")) > 333
  expect runs.count(run => run.0.contains(").f")) > 100
  expect runs.count(run => run.0.contains("R2")) > 100
}

test "random programs with type parameters recur through inner types" {
  set_time_limit(120s)
  runs = List.filled_by(1000, seed => check_random_program(seed, is_generic: true))
  expect runs.sum(run => run.1) > 980.0
  expect runs.count(run => run.0.contains("fold_1\n")) > 75
  expect runs.count(run => run.0.contains(").f")) > 100
  expect runs.count(run => run.0.contains("(on_Cons' := ")) > 100
}

fn capitalized_words(text: Str) -> Set<Text> {
  words = text.split_in(ascii_set(" \n(),.")).map(word => "{word}")
  Set.of(words.filter(word => word.get(0) is some('A'..='Z')))
}

test "no word that the output brings in can be mistaken for one of the user's types" {
  input = sample.utf8_lossy()
  brought_in = capitalized_words(of(input).output()).difference(capitalized_words(input))
  expect not brought_in.is_empty()
  for word in brought_in {
    // The name is either refused, or appears only where its own type is written out.
    report = of("{input}\ndata {word} = Unused") catch _ { continue }
    for section in report.sections {
      expect capitalized_words(section).has(word) == section.contains("Unused")
    }
  }
}
