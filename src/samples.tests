// The programs that the tests of several modules share. answers.tests runs them.
import ./program { Program }
import ./resolve
import ./syntax

pub const common_types = """
  data Bool = False | True
  data Nat = Z | S Nat
  data List = Nil | Cons Nat List
  data Tree = Node Nat Forest
  data Forest = Empty | More Tree Forest
  """

pub const arithmetic = """
  add : Nat -> Nat -> Nat
  add Z n = n
  add (S m) n = S (add m n)
  mul : Nat -> Nat -> Nat
  mul m (S n) = add m (mul m n)
  mul _ _ = 0
  fact : Nat -> Nat
  fact 0 = 1
  fact (S n) = mul (fact n) (S n)
  down : Nat -> List
  down Z = Nil
  down (S n) = Cons n (down n)
  """

pub const parity = """
  even : Nat -> Bool
  even Z = True
  even (S n) = odd n
  odd : Nat -> Bool
  odd Z = False
  odd (S n) = even n
  """

// The text of a program that can use the common types. `;` separates its declarations.
pub fn source_of(declarations: Str) -> Text { "{declarations.replace("; ", "\n")}\n{common_types}" }

pub fn program_of(declarations: Str) -> Program {
  resolve.file(syntax.parse(source_of(declarations)))
}

pub fn numbered(count: Size, line: fn(Size) -> Text) -> Text {
  List.filled_by(count, at => line(at)).join("; ")
}

pub fn nested(head: Str, depth: Size, innermost: Str) -> Text {
  "{head} (".repeat(depth) + innermost + ")".repeat(depth)
}

// Each `let` names `head` with the name before it twice, so `x` is written out 2^count times.
pub fn doublings(head: Str, count: Size, first: Str) -> Text {
  "let x = {first} in " + "let x = {head} x x in ".repeat(count)
}

const containers = """
  data Nat = Z | S Nat
  data List a = Nil | Cons a (List a)
  data Pair a b = Pair a b
  data Rose a = Node a (List (Rose a))
  """

// Like `source_of`, but with types that have parameters.
pub fn generic_source_of(declarations: Str) -> Text {
  "{declarations.replace("; ", "\n")}\n{containers}"
}
