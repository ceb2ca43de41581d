// The language of the trusted core. It has no patterns and no recursion but that of its folds.
import ./families { Position }
import ./numerals { Numeral }
import ./schema { ConstructorId, FamilyId }
import ./types { Type }

pub type TermType = tree(Type) | function(List<Type>, Type) | record(Frozen<List<EntryType>>)
pub data EntryType { label: Text, held: TermType }

// Counts the variables in scope from the outermost, so a term means the same under more binders.
// The names at binders are only for printing.
pub type Level = Size

// A term's parts are shared, so that an evaluator can hold on to one without copying it.
//
// `named` isn't in the core's notation: it's printed and checked as the term inside it, and means
// the same. It tells an evaluator which copies in one right side came from the same `let`.
pub type Term =
  | variable(Level)
  | numeral(Numeral)
  | node(ConstructorId, Frozen<List<Term>>)
  | call(Text, Frozen<List<Term>>)
  | lambda(List<Parameter>, Frozen<Term>)
  | apply(Frozen<Term>, Frozen<List<Term>>)
  | record(Frozen<List<Entry>>)
  | select(Frozen<Term>, Text)
  | fold(Frozen<Fold>, subject: Frozen<Term>)
  | named(number: Size, Frozen<Term>)

pub data Parameter { name: Text, held: Type }
pub data Entry { label: Text, term: Term }

// Has a result type for each type in the family, and a handler for each kind of node.
pub data Fold { family: FamilyId, over: Position, results: List<TermType>, handlers: List<Handler> }

// Binds a node's fields, and then the results for its children.
pub data Handler { names: List<Text>, body: Term }

// `variables` names the type variables. No term is told their types, so it works for any.
pub data Definition {
  name: Text,
  variables: List<Text> = [],
  parameters: List<Parameter>,
  result: Type,
  body: Term,
}

pub fn Fold.applied_to(take self, take subject: Term) -> Term {
  :fold(Frozen.of(self), Frozen.of(subject))
}

// Whether no part of a term calls the function with this name.
pub spec fn avoids(term: Term, name: Str) -> Bool {
  match term {
    :variable(_) | :numeral(_) => true
    :node(_, fields) => every field in fields.value { avoids(field, name) }
    :call(callee, arguments) => callee != name
      and every each in arguments.value { avoids(each, name) }
    :lambda(_, inner) | :select(inner, _) | :named(_, inner) => avoids(inner, name)
    :apply(function, arguments) => avoids(function, name)
      and every each in arguments.value { avoids(each, name) }
    :record(entries) => every entry in entries.value { avoids(entry.term, name) }
    :fold(fold, subject) => avoids(subject, name)
      and every handler in fold.handlers { avoids(handler.body, name) }
  }
}
