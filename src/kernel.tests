import ./core { Handler }
import ./schema { ConstructorId, FamilyId, TypeId }
import ./syntax

fn nat() -> Type { types.plain(TypeId(0)) }

fn node(id: Size, take fields: List<Term>) -> Term { :node(ConstructorId(id), Frozen.of(fields)) }
fn zero() -> Term { node(0, []) }
fn unit() -> Term { node(2, []) }

fn apply(function: Term, argument: Term) -> Term {
  :apply(Frozen.of(function), Frozen.of([argument]))
}

// Offers each name and body in turn, as a function from Nat to Nat.
fn offer(definitions: [(Str, Term)]) -> Size {
  schema = Schema(syntax.parse("data Nat = Z | S Nat\ndata Unit = Unit").types) catch _ {
    panic("these types are well formed")
  }

  var library = Library()
  for (name, body) in definitions {
    parameters: List<Parameter> = [Parameter { name: "n", held: nat() }]
    library.admit(schema, Definition { name, parameters, result: nat(), body })
  }

  library.definitions.size
}

fn fold_with(handlers: [Handler], subject: Term = Term.variable(0)) -> Term {
  Fold { family: FamilyId(0), over: 0, results: [:tree(nat())], handlers }.applied_to(subject)
}

fn on_zero(body: Term) -> Handler { Handler { names: [], body } }
fn on_successor(body: Term) -> Handler { Handler { names: ["m", "rec_m"], body } }

test "a definition may call earlier ones, but not itself, even from inside a handler" {
  calls_f = fold_with([on_zero(zero()), on_successor(:call("f", Frozen.of([:variable(2)])))])
  expect offer([("f", zero()), ("g", calls_f)]) == 2
  expect offer([("f", calls_f)]) fails :unknown_function
  expect offer([("g", calls_f), ("f", zero())]) fails :unknown_function
  expect offer([("f", zero()), ("f", calls_f)]) fails :redefined
}

test "a fold needs a handler of the right shape for each constructor" {
  expect offer([("f", fold_with([on_zero(zero())]))]) fails :wrong_handlers
  expect offer([("f", fold_with([on_zero(zero()), on_zero(zero())]))]) fails :wrong_handlers
  expect offer([
    ("f", fold_with([on_zero(:variable(1)), on_successor(zero())])),
  ]) fails :unknown_variable
}

test "an ill-typed term is rejected" {
  bodies: List<Term> = [
    unit(),
    node(1, []),
    node(1, [unit()]),
    apply(:variable(0), :variable(0)),
    apply(:lambda([Parameter { name: "m", held: nat() }], Frozen.of(zero())), unit()),
    :select(Frozen.of(:record(Frozen.of([]))), "f"),
    :select(Frozen.of(zero()), "f"),
    fold_with([on_zero(zero()), on_successor(unit())]),
    fold_with([on_zero(zero()), on_successor(zero())], unit()),
  ]

  for body in bodies { expect offer([("f", body)]) fails :wrong_type }
}

test "a type variable is any type at a call, and no other type in its own definition" {
  schema = Schema(syntax.parse("data Nat = Z | S Nat\ndata Unit = Unit").types)
  parameters: List<Parameter> = [Parameter { name: "x", held: :variable(0) }]
  same = Definition {
    name: "id",
    variables: ["a"],
    parameters,
    result: :variable(0),
    body: :variable(0),
  }

  var library = Library()
  library.admit(schema, same)

  call = Term.call("id", Frozen.of([zero()]))
  library.admit(schema, Definition { ..same, name: "f", result: nat(), body: call })
  wrong = each(
    Definition { ..same, name: "g", body: call },
    Definition { ..same, name: "g", result: nat() },
    Definition { ..same, name: "g", variables: ["a", "b"], result: :variable(1) },
    Definition { ..same, name: "g", result: nat(), body: :call("id", Frozen.of([unit()])) },
    Definition {
      ..same,
      name: "g",
      result: nat(),
      body: fold_with([on_zero(zero()), on_successor(zero())]),
    },
  )
  expect library.admit(schema, wrong) fails :wrong_type
}
