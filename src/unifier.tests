import ./syntax

fn nat() -> Type { types.plain(TypeId(0)) }
fn list(item: Type) -> Type { :applied(TypeId(1), Frozen.of([item])) }
fn pair(left: Type, right: Type) -> Type { :applied(TypeId(2), Frozen.of([left, right])) }

fn Unifier.text(edit self, shown: Type) -> Text {
  schema = Schema(syntax.parse("data Nat = Z\ndata List = Nil\ndata Pair = Pair").types)
  @written(shown, schema, ["a", "b"])
}

test "a signature's variable equals only itself" {
  var unifier = Unifier(2)
  [open] = unifier.fresh(1) else panic("one")
  expect not unifier.unify(:variable(0), :variable(1))
  expect not unifier.unify(nat(), :variable(0))
  expect unifier.unify(list(:variable(1)), list(open)) and unifier.text(open) == "b"
  expect not unifier.unify(open, :variable(0))
}

test "types that can't be made equal are left as they were" {
  var unifier = Unifier(2)
  [left, right, open] = unifier.fresh(3) else panic("three")
  expect unifier.unify(left, pair(nat(), open)) and unifier.unify(right, pair(list(open), nat()))
  expect not unifier.unify(left, right)
  expect unifier.text(left) == "Pair Nat _" and unifier.text(right) == "Pair (List _) Nat"
}

test "a type that contains itself has no solution, and can still be compared and written" {
  var unifier = Unifier(2)
  [one, other] = unifier.fresh(2) else panic("two")
  expect unifier.unify(one, list(one)) and unifier.unify(other, list(list(other)))
  expect unifier.unify(one, other) and unifier.solution() is none
  expect unifier.text(one).contains("(List ...)")
}

test "two types of 2^1000 names are compared a level at a time" {
  var unifier = Unifier(2)
  (lefts, rights) = (unifier.fresh(1001), unifier.fresh(1001))
  for at in 0..1000 {
    expect unifier.unify(lefts[at + 1], pair(lefts[at], lefts[at]))
    expect unifier.unify(pair(rights[at], rights[at]), rights[at + 1])
  }

  expect unifier.unify(lefts[0], nat()) and unifier.unify(lefts[1000], rights[1000])
  expect unifier.text(rights[1]) == "Pair Nat Nat"
  expect unifier.solution() is some(solution) and solution.nodes.size == 2 + 1001
}

test "a copy has new unknowns just for what's open in the type that's copied first" {
  var unifier = Unifier(2)
  [general, other, open, local] = unifier.fresh(4) else panic("four")
  expect unifier.unify(general, pair(open, :variable(0)))
    and unifier.unify(other, pair(open, local))
  var (copied, renaming) = unifier.fresh_copy(general)
  expect unifier.apply_renaming(general, edit renaming) == copied
  expect unifier.apply_renaming(local, edit renaming) == local
  expect unifier.unify(unifier.apply_renaming(other, edit renaming), pair(nat(), list(nat())))
  expect unifier.text(unifier.apply_renaming(general, edit renaming)) == "Pair Nat a"
  expect unifier.text(general) == "Pair _ a" and unifier.text(other) == "Pair _ (List Nat)"
}
