import ./samples { program_of }

fn coverage(declarations: Str) -> Text {
  found = coverage_problem(program_of(declarations), FunctionId(0)) else return "covered"
  found.message.trim_prefix("`f` is refused: ")
}

test coverage {
  "f : Nat -> Nat; f 1 = 0; f n = n"                => "covered"
  "f : Nat"                                         => "no equation covers `f`"
  "f : Nat -> Nat"                                  => "no equation covers `f _`"
  "f : Nat -> Nat; f 0 = 0; f 1 = 0"                => "no equation covers `f (S (S _))`"
  "f : Nat -> Bool -> Nat; f Z _ = 0; f _ True = 0" => "no equation covers `f (S _) False`"
  "f : List -> Nat; f Nil = 0; f (Cons 0 _) = 0; f (Cons _ Nil) = 0" => "no equation covers `f (Cons (S _) (Cons _ _))`"
}

test "an equation that can never apply is refused, since it may be false" {
  expect coverage("f : Bool -> Nat; f True = 0; f False = 0; f _ = 1")
    == "earlier equations cover all that this one does"
}
