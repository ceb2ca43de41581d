import ./syntax

fn pair(left: Type, right: Type) -> Type { :applied(TypeId(1), Frozen.of([left, right])) }

test "an instance replaces all of a type's variables at once" {
  schema = Schema(syntax.parse("data Nat = Z\ndata Pair = Pair").types)
  general = pair(:variable(1), :variable(0))
  special = general.instance([plain(TypeId(0)), general])
  expect general.written(schema, ["a", "b"]) == "Pair b a"
  expect special.written(schema, ["a", "b"]) == "Pair (Pair b a) Nat"
  expect special.mentioned() == [TypeId(1), TypeId(1), TypeId(0)]
}
