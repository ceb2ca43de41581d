// A definition whose translation would be too large is refused, and costs nothing else.
import tasks
import ./answers { Answer, answer_to }
import ./samples { doublings, nested, numbered, source_of }

const others = """
  data K = A | B | C | D | E
  pred : Nat -> Nat; pred Z = Z; pred (S n) = n; example pred 3
  """

// The answer to some declarations and the others, which has to come within 10 s and 1 GB.
fn within_limits(declarations: Str) -> Answer {
  text = source_of("{declarations}; {others}")
  limits = tasks.Limits { memory: 1_000_000_000, cpu: :total(10s) }
  tasks.isolated(limits: limits, () => answer_to(text))
}

// The messages, for declarations that add nothing to the output and take nothing from it.
fn refusal_of(declarations: Str) -> List<Text> {
  answer = within_limits(declarations)
  expect answer.output == within_limits("").output
  answer.messages
}

fn too_large(name: Str) -> Text {
  "the translation of `{name}` would be too large, at over 20 MB: split it into smaller functions"
}

// Patterns for `count` arguments, of which only the one at `chosen` is looked at.
fn one_of(count: Size, chosen: Size) -> Text {
  List.filled_by(count, at => if at == chosen { " A" } else { " _" }).join("")
}

// A function whose equations each look at one argument, before a last one catches the rest.
fn any_is_a(count: Size, result: Str, found: Str, otherwise: Str) -> Text {
  equations = List.filled_by(count, at => "f{one_of(count, at)} = {found}; ").join("")
  "f : {"K -> ".repeat(count)}{result}; {equations}f{" _".repeat(count)} = {otherwise}"
}

test "a deep pattern is refused, with its callers and their examples" {
  callers = "g : Nat -> Bool; g n = f (S n); example g 1"
  expect refusal_of("f : Nat -> Bool; f 10000 = True; f _ = False; {callers}") == [
    "1:1: refused `f`: {too_large("f")}",
    "5:7: refused `g`: this calls `f`, which was refused",
    "6:9: skipped this example: `g` was refused",
  ]
}

test "equations that multiply the cases are refused" {
  expect refusal_of(any_is_a(each(10, 12, 30), "Bool", "True", "False"))
    == ["1:1: refused `f`: {too_large("f")}"]
}

test "a definition in which no argument shrinks is told so, whatever its size" {
  messages = refusal_of(any_is_a(12, "Bool", "True", "f{" A".repeat(12)}"))
  expect messages[0] == "1:1: refused `f`: no argument shrinks in every recursive call"
  expect messages.size == 13 and messages[12].starts_with("14:29:   argument 12 of `f`: `f A A")
}

test "a mutual group is refused as a whole, at the signature of its large member" {
  ping = "ping : {"Nat -> ".repeat(11)}Bool; ping Z{" 1000".repeat(10)} = True; "
    + "ping Z{" _".repeat(10)} = False; ping (S n){" _".repeat(10)} = pong n"
  pong = "pong : Nat -> Bool; pong Z = True; pong (S n) = ping{" n".repeat(11)}"
  expect refusal_of("{ping}; {pong}; example pong 0") == [
    "1:1: refused `ping`, `pong`: {too_large("ping")}",
    "8:9: skipped this example: `pong` was refused",
  ]

  expect refusal_of("{pong}; {ping}") == ["4:1: refused `pong`, `ping`: {too_large("ping")}"]
}

test "a definition whose names double is refused for any fault, in a message of modest size" {
  start = "f : Nat -> a -> Nat; f Z _ = 0; f (S n) y = {doublings("g", 100, "n")}"
  (end, words) = each(
    ("f x y", "1:1: refused `f`: no argument shrinks"),
    ("f n x", "3:1726: refused `f`: `f n (g (g (g"),
    ("x; f _ _ = 0", "4:1: refused `f`: earlier equations cover"),
    ("h x; h : Nat -> Nat; h n = f n n", "1:1: refused `f`, `h`: no argument shrinks"),
  )

  messages = within_limits("{start}{end}; g : Nat -> Nat -> Nat; g m _ = m").messages
  expect messages[0].starts_with(words)
  expect messages.all(message => message.size < 5000)
}

test "a call that's behind names that double still puts its callee in the group" {
  f = "f : Nat -> Nat; f Z = 0; f (S n) = {doublings("g", 100, "h n")}x"
  h = "h : Nat -> Nat; h Z = 0; h (S n) = f n"
  expect within_limits("{f}; {h}; g : Nat -> Nat -> Nat; g m _ = m").messages
    == ["1:1: refused `f`, `h`: {too_large("f")}"]
}

test "the limit is 20,000,000 bytes" {
  name = "n".repeat(20_000_000 - "f : Nat -> Nat\nf = fun  => 0".size)
  expect within_limits("f : Nat -> Nat; f {name} = 0").messages.is_empty()
  expect refusal_of("f : Nat -> Nat; f {name} = 10") == ["1:1: refused `f`: {too_large("f")}"]
}

// The ways in which a translation can be far larger than its equations. At the first extent, `f`
// prints in under 10 MB, and at the second it would take over 100 MB.
table Growth       | fitting: Size | oversized: Size {
  deep_pattern     | 1000          | 10_000
  many_numbers     | 30            | 3000
  long_table       | 1000          | 10_001
  many_cases       | 8             | 300
  long_right_side  | 40            | 1000
  long_name        | 300           | 100_000
  primed_name      | 10            | 300
  wide_node        | 10            | 3000
  large_family     | 5             | 300
  rebuilt_node     | 1000          | 5000
  mutual_ring      | 5             | 200
  doubled_nodes    | 16            | 1000
  doubled_calls    | 16            | 1000
  doubled_in_cases | 3             | 20
}

// What `f` needs, which is printed whether or not `f` is.
fn Growth.context(self, extent: Size) -> Text {
  match self {
    :primed_name => numbered(extent, at => "x{"'".repeat(at)} : Nat; x{"'".repeat(at)} = 0")
    :wide_node | :rebuilt_node => "data W = L | W{" W".repeat(extent)}"
    :doubled_nodes | :doubled_in_cases => "data W = L | W W W"
    :large_family =>
      "data W = L | W V; data V = V W{List.filled_by(extent, at => " | V{at}").join("")}"
    else => ""
  }
}

// Seven arguments multiply the cases, so the equations for the eighth are repeated 16,384 times.
fn repeated(last: Str, result: Str, pattern: Str, right_side: Str, other: Str) -> Text {
  equations = numbered(7, at => "f{one_of(7, at)} _ = {other}")
  "f : {"K -> ".repeat(7)}{last} -> {result}; {equations}; f{" _".repeat(7)} {pattern} = {right_side}"
}

fn Growth.declarations(self, extent: Size) -> Text {
  match self {
    :deep_pattern => "f : Nat -> Bool; f {extent} = True; f _ = False"
    :many_numbers => {
      "f : {"Nat -> ".repeat(extent)}Nat; f{" {extent}".repeat(extent)} = 1; f{" _".repeat(extent)} = 0"
    }
    :long_table => "f : Nat -> Nat; {numbered(extent, n => "f {n} = {n}")}; f _ = 0"
    :many_cases => any_is_a(extent, "Bool", "True", "False")
    :long_right_side => repeated("Nat", "List", "n", nested("Cons n", extent, "Nil"), "Nil")
    :long_name => repeated("Nat", "Nat", "n".repeat(extent), "n".repeat(extent), "0")
    :primed_name => repeated("Nat", "List", "x", nested("Cons x", 20, "Nil"), "Nil")
    :wide_node | :large_family => repeated("W", "Nat", "L", "1", "0") + "; f{" _".repeat(8)} = 2"
    :rebuilt_node =>
      "f : W -> W; f (W L{" _".repeat(extent - 1)}) = f L; f w = W{" w".repeat(extent)}"
    :doubled_nodes => "f : W -> W; f w = {doublings("W", extent, "w")}x"
    :doubled_calls =>
      "f : Nat -> Nat -> Nat -> Nat; f Z _ _ = 0; f (S n) _ _ = {doublings("f n", extent, "n")}x"
    :doubled_in_cases => repeated("W", "W", "w", "{doublings("W", extent, "w")}x", "L")
    :mutual_ring => numbered(extent, at => {
      name = if at == 0 { "f" } else { "f{at}" }
      next = if at + 1 == extent { "f" } else { "f{at + 1}" }
      "{name} : Nat -> Nat; {name} 400 = 0; {name} (S n) = {next} n; {name} Z = 1"
    })
  }
}

test "however a translation grows, it's refused in 10 s and 1 GB, and the rest is printed" {
  set_time_limit(120s)
  growth = each(Growth.all)
  context = growth.context(growth.oversized)
  answer = within_limits("{growth.declarations(growth.oversized)}; {context}")
  expect answer.messages is [message] and message.contains("too large")
  expect answer.output == within_limits(context).output
}

test "however a translation grows, it's printed while it takes 10 MB or less" {
  set_time_limit(120s)
  growth = each(Growth.all)
  answer = within_limits("{growth.declarations(growth.fitting)}; {growth.context(growth.fitting)}")
  expect answer.messages == []
  expect answer.output.contains("\nf = fun ")
}

// The cases would multiply if the arguments were split in the order that the equations look at
// them. The one that shrinks is split first, and that leaves one equation in each case.
test "a small translation isn't refused, though its cases would be many in another order" {
  count = 30
  keys = "data Key = Next Key{List.filled_by(count, at => " | K{at}").join("")}"
  equations = numbered(count, at => "f{one_of(count, at)} K{at} = True")
  rest =
    "f{" _".repeat(count)} (Next key) = f{" A".repeat(count)} key; f{" _".repeat(count)} _ = False"
  answer = within_limits("{keys}; f : {"K -> ".repeat(count)}Key -> Bool; {equations}; {rest}")
  expect answer.messages == [] and answer.output.contains("\nf = fun ")
}
