import tasks
import ./groups
import ./samples { numbered, program_of }

// The chosen arguments of the last group, counted from 1, or "refused".
fn choice(declarations: Str) -> Text {
  program = program_of(declarations)
  all = groups.in_order(program)
  group = all[all.size - 1]
  arities: List<Size> = group.members.map(id => program.functions[id].parameters.size)
  :chosen(arguments) = choose(arities, group.recursive_calls) else return "refused"
  arguments.map(argument => "{argument + 1}").join(" ")
}

fn choice_for(equations: Str) -> Text {
  choice("id : Nat -> Nat; id x = x; f : Nat -> Nat -> Nat; {equations}")
}

test choice_for {
  "f (S m) n = f m (S n)"                => "1"
  "f m (S n) = f (S m) n"                => "2"
  "f (S m) (S n) = f m n"                => "1"
  "f (S m) n = f m (f m n)"              => "1"
  "f (S (S m)) n = f (S m) n"            => "1"
  "f 3 n = f 2 n"                        => "1"
  "f 3 n = f (S 1) n"                    => "1"
  "f 3 n = f 1 n"                        => "refused"
  "f 3 n = f 3 n"                        => "refused"
  "f m n = f m n"                        => "refused"
  "f (S m) n = f (S m) n"                => "refused"
  "f (S (S m)) n = f m n"                => "refused"
  "f (S (S _)) n = f (S n) n"            => "refused"
  "f (S m) n = f (id m) n"               => "refused"
  "f (S m) (S n) = f n m"                => "refused"
  "f (S m) (S n) = f m (f (S m) n)"      => "refused"
  "f (S m) Z = f m Z; f m (S n) = f m n" => "refused"
}

fn mutual_choice(equations: Str) -> Text {
  choice("f : Nat -> Nat -> Nat; g : Nat -> Nat -> Nat; {equations}")
}

test mutual_choice {
  "f (S m) n = g n m; g m (S n) = f n m"         => "1 2"
  "f (S m) (S n) = g m n; g m (S n) = f m n"     => "2 2"
  "f (S m) n = g n m; g 1 1 = f 0 0"             => "1 2"
  "f (S m) (S n) = g m n; g (S m) (S n) = f n m" => "refused"
  "f m n = g m n; g (S m) n = f m n"             => "refused"
}

test "a long ring is decided without trying each of its 3^60 combinations" {
  (last_call, expected) = each(("f0 (S a) (S b) c", "3 ".repeat(59) + "3"), ("f0 b c a", "refused"))
  ring = List.filled_by(60, at => {
    body = if at == 59 { "{last_call}" } else { "f{at + 1} a b c" }
    "f{at} : Nat -> Nat -> Nat -> Nat; f{at} (S a) (S b) (S c) = {body}"
  })

  expect choice(ring.join("; ")) == expected
}

// The ways in which a large group's functions can call each other.
type Shape = ring | backward_ring | scattered_ring | two_calls | self_calls | constants | star

// Every call shrinks every argument, but for the last function's first if `is_wrong`.
fn Shape.declarations(self, count: Size, is_wrong: Bool) -> Text {
  equations = numbered(count, at => {
    next = match self {
      :backward_ring => (at + count - 1) % count
      :scattered_ring => (at + count / 2 + 1) % count
      :star => if at == 0 { 1 } else { 0 }
      :ring | :two_calls | :self_calls | :constants => (at + 1) % count
    }

    (left, parts) = if self == :constants { ("1 1", "0 0") } else { ("(S m) (S n)", "m n") }
    call = "f{next} {if is_wrong and at == count - 1 { "7 7" } else { parts }}"
    body = match self {
      :two_calls => "Cons (head ({call})) (f{(at + 2) % count} m n)"
      :self_calls => "Cons (head ({call})) (f{at} m n)"
      :star if at == 0 => {
        List.filled_by(count - 1, other => "Cons (head (f{other + 1} m n)) (").join("")
          + "Nil{")".repeat(count - 1)}"
      }
      else => call
    }

    "f{at} : Nat -> Nat -> List; f{at} {left} = {body}"
  })

  "head : List -> Nat; {equations}"
}

// Whether the last group's arguments are chosen, which has to be decided within these limits.
fn is_chosen_within(declarations: Str, limits: tasks.Limits) -> Bool {
  all = groups.in_order(program_of(declarations))
  group = all[all.size - 1]
  arities = List<Size>.filled(group.members.size, 2)
  tasks.isolated(limits: limits, () => choose(arities, group.recursive_calls) is :chosen(_))
}

test "however a group's functions call each other, choosing takes memory in proportion to them" {
  count = 2000
  limits = tasks.Limits { memory: 1000 * count }
  expect is_chosen_within(each(Shape.all).declarations(count, is_wrong: false), limits)
}
