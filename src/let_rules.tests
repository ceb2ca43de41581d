// The rules of `let`, a case at a time: what a name stands for, its mistakes, and how it counts in
// a recursive call. let_vs_written_out.tests has the random programs.
import ./answers { accepted, answer_to, mistake_in }
import ./samples { generic_source_of, nested }

const helpers = """
  add : Nat -> Nat -> Nat; add Z n = n; add (S m) n = S (add m n)
  sum : List Nat -> Nat; sum Nil = 0; sum (Cons n ns) = add n (sum ns)
  """

fn with_helpers(declarations: Str) -> Text { generic_source_of("{declarations}; {helpers}") }

fn with_right_side(right_side: Str) -> Text {
  with_helpers("f : Nat -> Nat -> Nat; f (S n) x = {right_side}; f Z x = x; example f 3 4")
}

test "a right side gives what it does with each name written out" {
  (named, by_hand) = each(
    ("let r = f n x in add r r", "add (f n x) (f n x)"),
    ("S (let y = let z = S x in add z z in S y)", "S (S (add (S x) (S x)))"),
    ("let x = S x in let x = add x x in x", "add (S x) (S x)"),
    ("add (let x = 1 in x) x", "add 1 x"),
    ("let y = 1 in add (let y = S y in y) y", "add (S 1) 1"),
    ("let y = S x in let x = 2 in add y x", "add (S x) 2"),
    ("let y = add x x in let add = f n y in S add", "S (f n (add x x))"),
    ("let f = f n x in S f", "S (f n x)"),
    ("let m = n in let k = m in let n = x in f k n", "f n x"),
    ("let e = Nil in add (sum e) (sum (Cons x e))", "add (sum Nil) (sum (Cons x Nil))"),
  )

  expect accepted(with_right_side(by_hand)).output.contains("by folds:")
  expect accepted(with_right_side(named)) == accepted(with_right_side(by_hand))
}

fn mistake(right_side: Str) -> Text? { mistake_in(with_right_side(right_side)) }

// The right side starts in column 13.
test mistake {
  "let y = 1 in x"              => "2:17: the name `y` is unused"
  "let y = 1 in let z = 2 in x" => "2:17: the name `y` is unused"
  "let y = 1 in let z = y in x" => "2:30: the name `z` is unused"
  "let y = 1 in let y = 2 in y" => "2:17: the name `y` is unused"
  "let y = 1 in let y = y in x" => "2:30: the name `y` is unused"
  "add (let x = 1 in 2) x"      => "2:22: the name `x` is unused"
  "let y = S y in y"            => "2:23: there's no variable or function `y`"
  "add (let y = 1 in y) y"      => "2:34: there's no variable or function `y`"
  "let add = 1 in add x x"      => "2:28: `add` takes 0 arguments, but has 2"
  "let y = add x in y"          => "2:21: `add` takes 2 arguments, but has 1"
  "let y = Nil in S y"          => "2:30: expected the type `Nat`, but this has the type `List _`"
}

test "a name has one type, even if its value could have several" {
  signature = "f : Pair (List Nat) (List (List Nat))"
  expect mistake_in(with_helpers("{signature}; f = let e = Nil in Pair e e"))
    == "2:27: expected the type `List (List Nat)`, but this has the type `List Nat`"
  expect mistake_in(with_helpers("f : List a -> Nat; g : Nat; g = let e = Nil in f (Cons e e)"))
    == "3:5: a type here would have to contain itself"
}

test "an example can't have a `let`" {
  expect mistake_in(with_helpers("example add 1 (S (let x = 1 in x))"))
    == "1:19: a `let` can only be on the right side of an equation"
}

test "a name for a direct part is one, in whole or in pieces" {
  start = "f : List Nat -> Nat; f Nil = 0; f (Cons x Nil) = x; f (Cons x (Cons 1 ys)) ="
  end = "f _ = 2; example f (Cons 5 (Cons 1 Nil))"
  named = each("let rest = Cons 1 ys in f rest", "let z = Z in let zs = ys in f (Cons (S z) zs)")
  answer = accepted(with_helpers("{start} {named}; {end}"))
  expect answer.output.ends_with("by folds:     1\n")
  expect answer == accepted(with_helpers("{start} f (Cons 1 ys); {end}"))
}

test "a name that's spelled like a direct part isn't one, and the refusal is at the written call" {
  f = "f : Nat -> Nat; f Z = 0; f (S n) = let n = S n in let r = f n in S r"
  expect answer_to(with_helpers(f)).messages.last()
    == "3:34:   argument 1 of `f`: `f (S n)` passes `S n`, which isn't a direct part of `S n`"
}

test "a named part keeps its type" {
  f = "f : List (List a) -> Nat; f (Cons Nil xs) = let e = Nil in f e; f _ = 0"
  expect answer_to(with_helpers(f)).messages is [_, last]
    and last.ends_with("isn't a direct part of `Cons Nil xs`, where it has another type")
}

test "a name's one type doesn't hold in a recursive call" {
  start = "f : Nat -> List a -> Nat; f Z _ = 0; f (S n) _ = let e = Nil in"
  expect accepted(with_helpers("{start} add (f n e) (f n e)")).output
    .contains("add (rec_n Nil) (rec_n Nil)")
  expect accepted(with_helpers("{start} add (f n e) (sum e)")).output
    .contains("add (rec_n Nil) (sum Nil)")
}

test "a named call is refused if any use changes its type, at the call that's written" {
  start = "f : Nat -> List a; f Z = Nil; f (S n) = let r = f n in"
  pick = "pick : a -> b -> a; pick x _ = x"
  expect accepted(with_helpers("{start} pick (pick Nil r) r; {pick}")).output
    .contains("pick (pick Nil rec_n) rec_n")
  expect answer_to(with_helpers("{start} pick (pick Nil r) (sum r); {pick}")).messages is [only]
    and only.starts_with("3:19: refused `f`: `f n` changes type")
}

test "a named call of a function without arguments gets one line, however often it's used" {
  text = generic_source_of("f : List a; f = let r = f in g r r; g : a -> b -> List c")
  expect answer_to(text).messages.count(each => each.contains("has no argument")) == 1
}

test "a refusal writes out the names in a call, until it's long" {
  start = "f : Nat -> Nat; f n = let y = S n in f (add"
  expect answer_to(with_helpers("{start} 9 y)")).messages is [_, last]
    and last.contains("9 (S n))` passes")
  expect answer_to(with_helpers("{start} ({nested("S", 400, "n")}) y)")).messages is [_, last]
    and last.contains(") (...))` passes")
}
