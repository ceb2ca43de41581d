// Checks verdicts and their words against the text of random mutual functions, by trying every
// choice of arguments.
import random { Rng }
import scan
import ./let_generator
import ./report

// A pattern, its one direct part, and the expressions that its variable allows.
data Shape { pattern: Text, part: Text, uses: List<Text> }

data RingCall { caller: Int, callee: Int, passed: List<Text> }
data Ring { text: Text = "", shapes: List<List<Shape>> = [], calls: List<RingCall> = [] }

fn random_shape(edit rng: Rng, name: Str) -> Shape {
  uses: List<Text> = [name, "S {name}"]
  match rng.below(3) {
    0 => Shape { pattern: "S {name}", part: name, uses }
    1 => Shape { pattern: "S (S {name})", part: "S {name}", uses }
    else => Shape { pattern: "S Z", part: "Z", uses: [] }
  }
}

fn random_argument(edit rng: Rng, shapes: [Shape]) -> Text {
  shape = shapes[rng.below(2)]
  if rng.chance(0.7) { shape.part } else { rng.choice(shape.uses) else "S Z" }
}

fn applied(head: Str, arguments: [Text]) -> Text {
  head + arguments.map(each => if each.has(' ') { " ({each})" } else { " {each}" }).join("")
}

fn RingCall.text(self) -> Text { applied("f{@callee}", @passed) }

// Each function calls the next, and then any one, from among another function's arguments.
fn random_ring(seed: Int) -> Ring {
  var rng = random.new(seed), ring = Ring {}
  count = 1 + rng.below(3)
  for caller in 0..count {
    shapes: List<Shape> = [random_shape(edit rng, "a"), random_shape(edit rng, "b")]
    calls = [(caller + 1) % count, rng.below(count)].map(callee => {
      RingCall { caller, callee, passed: List.filled_by(2, _ => random_argument(edit rng, shapes)) }
    })

    left = applied("f{caller}", shapes.map(shape => shape.pattern))
    ring.text.add("f{caller} : Nat -> Nat -> Nat\n")
    ring.text.add(
      "{left} = S (first ({calls[0].text()}) (S ({calls[1].text()})))\nf{caller} _ _ = Z\n"
    )
    ring.shapes.push(shapes)
    ring.calls.append(calls)
  }

  ring.text.add("data Nat = Z | S Nat\nfirst : Nat -> Nat -> Nat\nfirst a _ = a\n")
  ring
}

// Each bit of `choice` is a function's argument.
fn Ring.shrinks(self, choice: Int) -> Bool {
  @calls.all(call => {
    call.passed[(choice >> call.callee) & 1]
      == @shapes[call.caller][(choice >> call.caller) & 1].part
  })
}

// All the true things that could be said against the calls on a line of the ring's text.
fn Ring.objections(self, line: Int, rest: Str) -> List<Text> {
  var all = List<Text>()
  for call in @calls.filter(
    each => line == 3 * each.caller + 2 and rest.starts_with("{each.text()})")
  ) {
    shapes = @shapes[call.caller]
    for passed in call.passed {
      start = "`{call.text()}` passes `{passed}`, which isn't a direct part of"
      others = shapes.filter(shape => shape.part != passed)
      all.append(others.map(shape => "{start} `{shape.pattern}`"))
      if others.size == 2 { all.push("{start} any argument of `f{call.caller}`") }
    }
  }

  all
}

// Returns whether the ring is accepted.
fn check_ring(seed: Int) -> Bool {
  ring = random_ring(seed)
  count = ring.shapes.size
  found = report.of(ring.text)
  can_shrink = any choice in 0..1 << count { ring.shrinks(choice) }
  expect found.output().contains("\nf0 = fun") == can_shrink
  expect found.problems.size == if can_shrink { 0 } else { 1 + 2 * count }
  for at, line in found.problems.last_items(2 * count) {
    (label, reason) = line.message.cut_text(": ")
    expect label == "  argument {at % 2 + 1} of `f{at / 2}`"
    allowed = ring.objections(scan.position(ring.text, line.at).line, ring.text[line.at..])
    expect allowed.any(each => reason == each)
  }

  can_shrink
}

test "mutual functions are refused just if no choice works, with true words about real calls" {
  set_time_limit(120s)
  accepted = List.filled_by(2000, seed => check_ring(seed)).count(is_accepted => is_accepted)
  expect 200 < accepted < 1800
}

test "with `let`, a refusal has the same words as for the calls written out by hand" (seed: Int) {
  text = random_ring(seed).text
  by_hand = report.of(text)
  named = report.of(let_generator.with_lets(text, seed))
  expect named.sections == by_hand.sections
  expect named.problems.map(each => each.message) == by_hand.problems.map(each => each.message)
}
