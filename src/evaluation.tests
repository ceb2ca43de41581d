// An example costs the work that its equations ask for, whichever way it's evaluated.
import tasks
import ./answers { accepted }
import ./samples { generic_source_of, nested, numbered }

// The value that both ways have to give to the last example, within a second.
fn value_of(declarations: Str) -> Text {
  text = generic_source_of(declarations)
  answer = tasks.isolated(limits: tasks.Limits { cpu: :total(1s) }, () => accepted(text))
  answer.last_section.cut_last(':').1?.trim() else panic("there's an example")
}

// `first` gives its first argument, and `echo` its only one, by way of names of its own.
const helpers = """
  first : a -> b -> a; first x _ = x
  echo : a -> a; echo x = let r = Pair 7 7 in let s = first x r in first s (Pair r s)
  """

// The ways to use the name `r` again. Each has the value of `r`.
table Reuse     | text: Str {
  side_by_side  | "first r r"
  in_a_node     | "first r (Pair r (Cons r Nil))"
  after_a_call  | "first (first (echo r) (echo Z)) r"
  by_an_alias   | "let s = r in first s r"
  in_two_values | "let s = S r in let t = echo r in first t s"
  when_hidden   | "first (let r = echo r in first r r) r"
}

// The kinds of work that can be named.
type Work =
  | recursive_call
  | carrying_call
  | call_in_a_node
  | call_in_a_call
  | call_in_a_case
  | mutual_call
  | call_on_inner_type
  | other_function

// Each example passes through `body` at 60 levels, each of which adds one.
fn Work.declarations(self, body: Str) -> Text {
  start = "f : Nat -> Nat -> Nat; f Z k = k"
  match self {
    :recursive_call => "f : Nat -> Nat; f Z = 0; f (S n) = let r = f n in S ({body}); example f 60"
    :carrying_call => "{start}; f (S n) k = let r = f n (S k) in {body}; example f 60 0"
    :call_in_a_node => "{start}; f (S n) k = let r = S (f n k) in {body}; example f 60 0"
    :call_in_a_call => "{start}; f (S n) k = let r = echo (f n (S k)) in {body}; example f 60 0"
    :call_in_a_case => {
      "{start}; f (S n) Z = f n 1; f (S n) (S k) = let r = f n (S (S k)) in {body}; example f 60 0"
    }
    :mutual_call => {
      g = "g : Nat -> Nat -> Nat; g k Z = k; g k (S n) = let r = f n k in S ({body})"
      "{start}; f (S n) k = let r = g (S k) n in {body}; {g}; example f 60 0"
    }
    :call_on_inner_type => {
      f = "f : Rose a -> Nat; f (Node _ ts) = let r = g ts in {body}"
      g = "g : List (Rose a) -> Nat; g Nil = 0; g (Cons t _) = let r = f t in S ({body})"
      "{f}; {g}; example f ({"Node 0 (Cons (".repeat(60)}Node 0 Nil{") Nil)".repeat(60)})"
    }
    :other_function => {
      chain = numbered(60, at => {
        "f{at} : Nat -> Nat; f{at} k = let r = f{at + 1} (S k) in {body}"
      })

      "{chain}; f60 : Nat -> Nat; f60 k = k; example f0 0"
    }
  }
}

// If any use did the work again, there would be 2^60 times as much.
test "however a name is used again, its value is worked out once" {
  expect value_of("{helpers}; {each(Work.all).declarations(each(Reuse.all).text)}") == "60"
}

test "each call has its own values for its names" {
  f = "f : Nat -> Nat -> Nat; f Z k = k; f (S n) k = let r = S k in"
  (body, value) = each(
    ("first (f n r) r", "3"),
    ("first r (f n r)", "1"),
    ("f n (first r r)", "3"),
    ("first (f n (f n r)) r", "7"),
    ("let s = f n r in first r (Pair s s)", "1"),
    ("first (first (f n k) r) r", "0"),
    ("first (f n r) (f n 9)", "3"),
  )

  expect value_of("{helpers}; {f} {body}; example f 3 0") == value
}

// The places in which a pattern can be deep.
type Deep =
  | number
  | list
  | list_of_variables
  | two_arguments
  | shrinking_argument
  | carried_argument
  | mutual_function
  | inner_types

// Defines `hit n`, which is 1 by way of a pattern of about this depth.
fn Deep.declarations(self, depth: Size) -> Text {
  ones = "ones : Nat -> List Nat; ones Z = Nil; ones (S n) = Cons 1 (ones n)"
  on_list = "{ones}; hit n = f (ones {depth}); f : List Nat -> Nat"
  match self {
    :number => "hit n = f {depth}; f : Nat -> Nat; f {depth} = 1; f _ = 0"
    :list => "{on_list}; f ({nested("Cons _", depth, "Nil")}) = 1; f _ = 0"
    :list_of_variables => {
      items = List.filled_by(depth, at => "Cons x{at} (").join("") + "Nil" + ")".repeat(depth)
      "{on_list}; f ({items}) = first x0 ({items}); f _ = 0"
    }
    :two_arguments => {
      half = depth / 2
      "hit n = f {half} {half}; f : Nat -> Nat -> Nat; f {half} {half} = 1; f _ _ = 0"
    }
    :shrinking_argument => {
      "hit n = f {depth}; f : Nat -> Nat; f {depth} = S (f {depth - 1}); f _ = 0"
    }
    :carried_argument => {
      "hit n = f 1 {depth}; f : Nat -> Nat -> Nat; f (S n) {depth} = S (f n 0); f _ _ = 0"
    }
    :mutual_function => {
      g = "g : Nat -> Nat; g (S n) = f n; g Z = 0"
      "hit n = g {depth + 1}; {g}; f : Nat -> Nat; f {depth} = 1; f (S n) = g n; f Z = 0"
    }
    :inner_types => {
      path = "Node _ (Cons (".repeat(depth / 2) + "_" + ") _)".repeat(depth / 2)
      pole = "pole : Nat -> Rose Nat; pole Z = Node 0 Nil; pole (S n) = Node 0 (Cons (pole n) Nil)"
      "{pole}; hit n = f (pole {depth / 2}); f : Rose a -> Nat; f ({path}) = 1; f _ = 0"
    }
  }
}

// Each of these makes 200,000 visits to a node, in many shallow calls or fewer deep ones.
test "a node of a pattern takes no longer to pass, however deep it is" {
  set_time_limit(120s)
  depth = each(20, 500)
  hit = "hit : Nat -> Nat; {each(Deep.all).declarations(depth)}"
  count = "count : Nat -> Nat; count Z = 0; count (S n) = first (hit n) (count n)"
  expect value_of("{helpers}; {hit}; {count}; example count {200_000 / depth}") == "1"
}
