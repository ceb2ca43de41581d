import random
import tasks
import ./groups
import ./samples { numbered, program_of }

// The chosen arguments of the last group, counted from 1, or "refused".
fn choice(declarations: Str) -> Text {
  program = program_of(declarations)
  all = groups.in_order(program)
  group = all[all.size - 1]
  :chosen(arguments) = choose(group.arities(program), group.recursive_calls) else return "refused"
  arguments.map(argument => "{argument + 1}").join(" ")
}

fn choice_for(equations: Str) -> Text {
  choice("id : Nat -> Nat; id x = x; f : Nat -> Nat -> Nat; {equations}")
}

test choice_for {
  "f (S m) n = f m (S n)"                => "1"
  "f m (S n) = f (S m) n"                => "2"
  "f (S m) (S n) = f m n"                => "1"
  "f (S m) n = f m (f m n)"              => "1"
  "f (S (S m)) n = f (S m) n"            => "1"
  "f 3 n = f 2 n"                        => "1"
  "f 3 n = f (S 1) n"                    => "1"
  "f 3 n = f 1 n"                        => "refused"
  "f 3 n = f 3 n"                        => "refused"
  "f m n = f m n"                        => "refused"
  "f (S m) n = f (S m) n"                => "refused"
  "f (S (S m)) n = f m n"                => "refused"
  "f (S (S _)) n = f (S n) n"            => "refused"
  "f (S m) n = f (id m) n"               => "refused"
  "f (S m) (S n) = f n m"                => "refused"
  "f (S m) (S n) = f m (f (S m) n)"      => "refused"
  "f (S m) Z = f m Z; f m (S n) = f m n" => "refused"
}

fn mutual_choice(equations: Str) -> Text {
  choice("f : Nat -> Nat -> Nat; g : Nat -> Nat -> Nat; {equations}")
}

test mutual_choice {
  "f (S m) n = g n m; g m (S n) = f n m"         => "1 2"
  "f (S m) (S n) = g m n; g m (S n) = f m n"     => "2 2"
  "f (S m) n = g n m; g 1 1 = f 0 0"             => "1 2"
  "f (S m) (S n) = g m n; g (S m) (S n) = f n m" => "refused"
  "f m n = g m n; g (S m) n = f m n"             => "refused"
}

test "a long ring is decided without trying each of its 3^60 combinations" {
  (last_call, expected) = each(("f0 (S a) (S b) c", "3 ".repeat(59) + "3"), ("f0 b c a", "refused"))
  ring = List.filled_by(60, at => {
    body = if at == 59 { "{last_call}" } else { "f{at + 1} a b c" }
    "f{at} : Nat -> Nat -> Nat -> Nat; f{at} (S a) (S b) (S c) = {body}"
  })

  expect choice(ring.join("; ")) == expected
}

// The ways in which a large group's functions can call each other.
type Shape = ring | backward_ring | scattered_ring | two_calls | self_calls | constants | star

// Every call shrinks every argument, but for the last function's first if `is_wrong`.
fn Shape.declarations(self, count: Size, is_wrong: Bool) -> Text {
  equations = numbered(count, at => {
    next = match self {
      :backward_ring => (at + count - 1) % count
      :scattered_ring => (at + count / 2 + 1) % count
      :star => if at == 0 { 1 } else { 0 }
      :ring | :two_calls | :self_calls | :constants => (at + 1) % count
    }

    (left, parts) = if self == :constants { ("1 1", "0 0") } else { ("(S m) (S n)", "m n") }
    call = "f{next} {if is_wrong and at == count - 1 { "7 7" } else { parts }}"
    body = match self {
      :two_calls => "Cons (head ({call})) (f{(at + 2) % count} m n)"
      :self_calls => "Cons (head ({call})) (f{at} m n)"
      :star if at == 0 => {
        List.filled_by(count - 1, other => "Cons (head (f{other + 1} m n)) (").join("")
          + "Nil{")".repeat(count - 1)}"
      }
      else => call
    }

    "f{at} : Nat -> Nat -> List; f{at} {left} = {body}"
  })

  "head : List -> Nat; {equations}"
}

// Whether the last group's arguments are chosen, which has to be decided within these limits.
fn is_chosen_within(declarations: Str, limits: tasks.Limits) -> Bool {
  all = groups.in_order(program_of(declarations))
  group = all[all.size - 1]
  arities = List<Size>.filled(group.members.size, 2)
  tasks.isolated(limits: limits, () => choose(arities, group.recursive_calls) is :chosen(_))
}

test "however a group's functions call each other, choosing takes memory in proportion to them" {
  count = 2000
  limits = tasks.Limits { memory: 1000 * count }
  expect is_chosen_within(each(Shape.all).declarations(count, is_wrong: false), limits)
}

// Each of 800 arguments gets a search, which may pass every call. A cycle that passes constants can
// take exponential time, which is an accepted limit.
test "however a group's functions call each other, a search passes each call just once" {
  set_time_limit(120s)
  shape = each(Shape.all.filter(each => each != :constants))
  limits = tasks.Limits { cpu: :total(1s) }
  expect not is_chosen_within(shape.declarations(400, is_wrong: true), limits)
}

// What a search comes to: a choice, or else a call, its argument and its caller's.
type Found = chosen(List<Size>) | blocked(call: Size, passed: Size, matched: Size?)

// The rule for which call a refusal names. It's the first that doesn't shrink what's been chosen,
// unless its caller has no argument yet. Then each that could do is tried, and the last is
// reported.
fn plain_search(calls: [RecursiveCall], partial: [Size?], function: Size, position: Size) -> Found {
  var chosen = copy partial
  chosen[function] = position
  for at, call in calls {
    passed = chosen[call.callee] else continue
    if chosen[call.caller] is some(matched) {
      if call.direct_part(matched, passed) is none { return :blocked(at, passed, matched) }
      continue
    }

    var found = Found.blocked(at, passed, none)
    for matched in 0..call.patterns.size {
      if found is :blocked(_, _, _) and call.direct_part(matched, passed) is not none {
        found = plain_search(calls, chosen, call.caller, matched)
      }
    }

    return found
  }

  :chosen(chosen.filter_map(each => each))
}

// Each function calls the next and one other, in either order, with parts that are often constants.
fn random_group(seed: Int) -> Text {
  var rng = random.new(seed)
  count = 1 + rng.below(7)
  numbered(count, at => {
    parts = ["m", "n"].map(name => if rng.chance(0.6) { "0" } else { name })
    var calls = [(at + 1) % count, rng.below(count)].map(callee => {
      passed = List.filled_by(2, _ => if rng.chance(0.1) { "7" } else { parts[rng.below(2)] })
      "(f{callee} {passed.join(" ")})"
    })

    rng.shuffle(edit calls)
    left = "f{at} (S {parts[0]}) (S {parts[1]})"
    "f{at} : Nat -> Nat -> Tree; {left} = Node 0 (More {calls[0]} (More {calls[1]} Empty))"
  })
}

test "the choice and the objections are those of a plain search" {
  set_time_limit(120s)
  var refused = 0
  for seed in 0..2000 {
    group = groups.in_order(program_of(random_group(seed)))[0]
    count = group.members.size
    plain = List.filled_by(2 * count, at => {
      plain_search(group.recursive_calls, List<Size?>.filled(count, none), at / 2, at % 2)
    })

    match choose(List<Size>.filled(count, 2), group.recursive_calls) {
      :chosen(choice) => {
        expect plain.first_where(each => each is :chosen(_)) == Found.chosen(choice)
      }
      :refused(lists) => {
        refused += 1
        expect plain
          == lists.join([]).map(each => Found.blocked(each.call, each.passed, each.matched))
      }
    }
  }

  expect 400 < refused < 1600
}
