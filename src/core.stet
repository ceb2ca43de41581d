// The language of the trusted core. It has no patterns and no recursion but that of its folds.
import ./numerals { Numeral }
import ./schema { ConstructorId, TypeId }

pub type Type = tree(TypeId) | function(List<TypeId>, TypeId) | record(List<EntryType>)
pub data EntryType { label: Text, held: Type }

// Counts the variables in scope from the outermost, so a term means the same under more binders.
// The names at binders are only for printing.
pub type Level = Size

pub type Term =
  | variable(Level)
  | numeral(Numeral)
  | node(ConstructorId, List<Term>)
  | call(Text, List<Term>)
  | lambda(List<Parameter>, Term)
  | apply(Term, List<Term>)
  | record(List<Entry>)
  | select(Term, Text)
  | fold(Fold, subject: Term)

pub data Parameter { name: Text, held: TypeId }
pub data Entry { label: Text, term: Term }

// Has a result type for each type in the family of `over`, and a handler for each constructor.
pub data Fold { over: TypeId, results: List<Type>, handlers: List<Handler> }

// Binds a node's fields, and then the results for its children.
pub data Handler { names: List<Text>, body: Term }

pub data Definition { name: Text, parameters: List<Parameter>, result: TypeId, body: Term }
