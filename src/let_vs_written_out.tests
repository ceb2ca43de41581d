// Compares random programs that use `let` with the same programs written out by hand.
import random { Rng }
import ./generator
import ./let_generator
import ./report
import ./samples { generic_source_of }

test "a random program with `let` gives the output of the one that's written out by hand" {
  set_time_limit(120s)
  is_generic = each(false, true)
  var lets = 0
  for seed in 0..300 {
    by_hand = generator.program(seed, is_generic).definitions
    named = let_generator.with_lets(by_hand, seed)
    lets += named.count(" in ")
    expect report.of(named) == report.of(by_hand)
  }

  expect lets > 3000
}

// Those programs never use a name for `Nil` twice. The groups below do, so its copies may differ in
// type.
data Both { named: Text, by_hand: Text }

// `names` has each `let` that's in scope, and `used` those that have been used.
type Writer { rng: Rng, count: Size, names: List<Both> = [], used: Set<Text> = Set() }

// Every expression is a list. These tie the types of lists together, or leave them apart.
const helpers = """
  same : List a -> List a -> List b; same _ _ = Nil
  first : List a -> List b -> List a; first xs _ = xs
  numbers : List Nat -> List a; numbers _ = Nil
  """

const list_types: List<Text> = ["List a", "List a", "List b", "List c", "List Nat", "List (List a)"]

fn applied(head: Str, parts: [Both], last: Str = "") -> Both {
  Both {
    named: "({head} {parts.map(part => part.named).join(" ")}{last})",
    by_hand: "({head} {parts.map(part => part.by_hand).join(" ")}{last})",
  }
}

fn Writer.leaf(edit self) -> Both {
  if @rng.chance(0.7) and @rng.choice(@names) is some(name) {
    @used.add(name.named)
    return name
  }

  word = if @rng.chance(0.85) { "Nil" } else { "ys" }
  Both { named: word, by_hand: word }
}

fn Writer.call(edit self, callee: Size, depth: Int) -> Both {
  parts = [@expression(depth - 2), @expression(depth - 1)]
  applied("f{callee}", parts, if @rng.chance(0.8) { " n" } else { " 9" })
}

fn Writer.expression(edit self, depth: Int) -> Both {
  if depth <= 0 { return @leaf() }
  match @rng.below(8) {
    0 => @leaf()
    1 => applied("same", [@expression(depth - 1), @expression(depth - 1)])
    2 => applied("first", [@expression(depth - 1), @expression(depth - 1)])
    3 => applied("numbers", [@expression(depth - 1)])
    4 => applied("Cons", [@expression(depth - 2)], " Nil")
    else => @call(@rng.below(@count), depth)
  }
}

fn Writer.right_side(edit self, next: Size, lets: Size) -> Both {
  if lets == 0 { return applied("first", [@expression(2), @call(next, 1)]) }
  value = @expression(@rng.below(3))
  name = "e{lets}"
  @names.push(Both { named: name, by_hand: value.by_hand })
  var body = @right_side(next, lets - 1)
  if not @used.has(name) { body = applied("first", [body, @names[@names.size - 1]]) }
  @names.pop()
  @used.swap_remove(name)
  Both { named: "(let {name} = {value.named} in {body.named})", by_hand: body.by_hand }
}

// Any of a function's three arguments may shrink, and whether the lists do depends on their types.
fn random_group(seed: Int) -> Both {
  var rng = random.new(seed), group = Both { named: helpers, by_hand: helpers }
  count = 1 + rng.below(2)
  var writer = Writer { rng, count }
  for at in 0..count {
    types = List.filled_by(3, _ => list_types[writer.rng.below(list_types.size)])
    start = "; f{at} : {types[0]} -> {types[1]} -> Nat -> {types[2]}; f{at} (Cons _ Nil) ys (S n) ="
    body = writer.right_side((at + 1) % count, 1 + writer.rng.below(3))
    group.named.add("{start} {body.named}; f{at} _ _ _ = Nil")
    group.by_hand.add("{start} {body.by_hand}; f{at} _ _ _ = Nil")
  }

  group
}

// Returns the output and the messages, or nothing if there's a mistake.
fn check_random_group(seed: Int) -> Text {
  group = random_group(seed)
  named = report.of(generic_source_of(group.named)) catch _ { return "" }
  by_hand = report.of(generic_source_of(group.by_hand))
  messages = named.problems.map(each => each.message)
  expect messages == by_hand.problems.map(each => each.message)
  expect named.sections == by_hand.sections
  named.output() + messages.join("\n")
}

test "a group with no mistake is accepted, refused and translated as the written-out one is" {
  set_time_limit(120s)
  said = List.filled_by(5000, seed => check_random_group(seed))
  words = ["arg1 arg2 arg3\n", "arg3 arg1 arg2\n", ").f0", "changes type", "has another type"]
  for word in words { expect said.count(each => each.contains(word)) > 40 }
}
