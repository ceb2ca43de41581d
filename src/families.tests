import ./samples { generic_source_of }
import ./schema { Schema }
import ./syntax

// The types of the family that has `T` or `A`, or the mistake.
fn members(declarations: Str) -> List<Text> {
  schema = Schema(syntax.parse(generic_source_of(declarations)).types) catch e {
    return [e.message]
  }

  id = schema.find_type("T") else schema.find_type("A") else panic("one is declared")
  family = schema.families[schema.home_of(id).0]
  family.types.map(each => each.written(schema, family.parameters))
}

test members {
  "data T = T (List Nat) (Rose Nat)"                => ["T"]
  "data T = T (List T) (List T)"                    => ["T", "List T"]
  "data T = T (Rose T) (Pair T Nat)"                => ["T", "Rose T", "Pair T Nat", "List (Rose T)"]
  "data T b = T (Pair (List b) (T b))"              => ["T b", "Pair (List b) (T b)"]
  "data A = A (List (List B)); data B = B (List A)" => ["A", "B", "List (List B)", "List A", "List B"]
  "data Tag a = Tag; data T = T (Tag T)"            => ["T", "Tag T"]
}

test "a family may have 100 inner types" {
  lists = [100, 101].map(depth => "data T = T {"(List ".repeat(depth)}T{")".repeat(depth)}")
  expect members(lists[0]).size == 101
  expect members(lists[1]) == ["this type's family has over 100 inner types"]
}

test "an inner type may be 1,000 names long" {
  lists = [996, 997].map(depth => {
    "data T a = T (Pair (T a) {"(List ".repeat(depth)}a{")".repeat(depth)})"
  })

  expect members(lists[0]).size == 2
  expect members(lists[1]) == ["this type's family has an inner type that's over 1,000 names long"]
}

test "inner types that double in number or in length are a mistake long before they're all found" {
  (fields, words) = each(
    ("(D (List a)) (D (Rose a))", "over 100 inner types"),
    ("(D (Pair a a))", "over 1,000 names"),
  )
  chain = List.filled_by(200, at => "data D{at + 1} a = D{at + 1} {fields.replace("D", "D{at}")}")
  expect members("data D0 a = D0 a; {chain.join("; ")}; data T = T (D200 T)")[0].contains(words)
}
