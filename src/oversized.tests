// A definition whose translation would be too large is refused, and costs nothing else.
import scan
import tasks
import ./report
import ./samples { source_of }

// What the command says of some declarations. Each message starts with its line's number.
data Said { output: Text, messages: List<Text> }

const others = """
  data K = A | B | C | D | E
  pred : Nat -> Nat; pred Z = Z; pred (S n) = n; example pred 3
  """

fn said_of(declarations: Str) -> Said {
  text = source_of("{declarations}; {others}")
  tasks.isolated(limits: tasks.Limits { memory: 1_000_000_000 }, () => {
    found = report.of(text)
    messages = found.problems.map(each => "{scan.position(text, each.at).line}: {each.message}")
    Said { output: found.output(), messages }
  })
}

// The messages, for declarations that add nothing to the output and take nothing from it.
fn refusal_of(declarations: Str) -> List<Text> {
  said = said_of(declarations)
  expect said.output == said_of("").output
  said.messages
}

fn too_large(name: Str) -> Text {
  "the translation of `{name}` would be too large, at over 20 MB: split it into smaller functions"
}

// Patterns for `count` arguments, of which only the one at `chosen` is looked at.
fn one_of(count: Size, chosen: Size) -> Text {
  List.filled_by(count, at => if at == chosen { " A" } else { " _" }).join("")
}

// A function whose equations each look at one argument, before a last one catches the rest.
fn any_is_a(count: Size, result: Str, found: Str, otherwise: Str) -> Text {
  equations = List.filled_by(count, at => "f{one_of(count, at)} = {found}; ").join("")
  "f : {"K -> ".repeat(count)}{result}; {equations}f{" _".repeat(count)} = {otherwise}"
}

test "a deep pattern is refused, with its callers and their examples" {
  callers = "g : Nat -> Bool; g n = f (S n); example g 1"
  expect refusal_of("f : Nat -> Bool; f 10000 = True; f _ = False; {callers}") == [
    "1: refused `f`: {too_large("f")}",
    "5: refused `g`: this calls `f`, which was refused",
    "6: skipped this example: `g` was refused",
  ]
}

test "equations that multiply the cases are refused" {
  expect refusal_of(any_is_a(each(10, 12, 30), "Bool", "True", "False"))
    == ["1: refused `f`: {too_large("f")}"]
}

test "a definition in which no argument shrinks is told so, whatever its size" {
  messages = refusal_of(any_is_a(12, "Bool", "True", "f{" A".repeat(12)}"))
  expect messages[0] == "1: refused `f`: no argument shrinks in every recursive call"
  expect messages.size == 13 and messages[12].starts_with("14:   argument 12 of `f`: `f A A")
}

test "a mutual group is refused as a whole, at the signature of its large member" {
  ping = "ping : {"Nat -> ".repeat(11)}Bool; ping Z{" 1000".repeat(10)} = True; "
    + "ping Z{" _".repeat(10)} = False; ping (S n){" _".repeat(10)} = pong n"
  pong = "pong : Nat -> Bool; pong Z = True; pong (S n) = ping{" n".repeat(11)}"
  expect refusal_of("{ping}; {pong}; example pong 0") == [
    "1: refused `ping`, `pong`: {too_large("ping")}",
    "8: skipped this example: `pong` was refused",
  ]

  expect refusal_of("{pong}; {ping}") == ["4: refused `pong`, `ping`: {too_large("ping")}"]
}
