// What the tests of several modules share.
import ./program { Program }
import ./resolve
import ./syntax

pub const common_types = """
  data Bool = False | True
  data Nat = Z | S Nat
  data List = Nil | Cons Nat List
  data Tree = Node Nat Forest
  data Forest = Empty | More Tree Forest
  """

// The text of a program that can use the common types. `;` separates its declarations.
pub fn source_of(declarations: Str) -> Text { "{declarations.replace("; ", "\n")}\n{common_types}" }

pub fn program_of(declarations: Str) -> Program {
  resolve.file(syntax.parse(source_of(declarations)))
}
