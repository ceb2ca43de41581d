import ./reference { Reference }
import ./samples { program_of }

test "an example whose two values differ is reported" {
  program = program_of("n : Nat; n = 1; example n")
  other = program_of("n : Nat; n = 2")
  var report = Report {}
  report.add_example(
    program,
    translate.library(other, acceptance.judge(other).plans),
    program.examples[0],
  )
  expect report.output() == "example n\n  by equations: 1\n  by folds:     2\n"
  expect report.problems.size == 1
}

test "a damaged program gets a report or a mistake, and never a panic" (position: u16, piece: u8) {
  original = "{sample.utf8_lossy()}"
  pieces = ["", " ", "\n", "(", ")", "_", " x ", "0", " Nil ", " Nat ", "|", "=", "--", "é"]
  at = Int(position) * 7919 % original.size
  damaged = "{original[..at]}{pieces[Int(piece) % pieces.size]}{original[at + 1..]}"
  problems: List<Problem> = (of(damaged).problems) catch mistake { [mistake] }
  expect problems.all(each => each.at <= damaged.size)
}

const sample: [u8] = embed "../examples/trees.eq"

test "the sample's printed folds give its values to an independent reader" {
  text = sample.utf8_lossy().replace("Succ", "S").replace("Zero", "Z")
  var reader = Reference(if each(true, false) { of(text).output() } else { text })
  expect reader.value_of("add 2 3", 9999) == "5"
  expect reader.value_of("odd 7", 9999) == "True"
  expect reader.value_of("last 0 (reverse_onto Nil (Cons 1 (Cons 2 Nil)))", 9999) == "1"
  expect reader.value_of("labels (Node 1 (More (Node 2 Empty) Empty)) Nil", 9999)
    == "Cons 1 (Cons 2 Nil)"
}
