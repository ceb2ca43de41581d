import ./samples { program_of }

fn mistake(declarations: Str) -> Text {
  _ = program_of(declarations) catch e { return e.message }
  "none"
}

test mistake {
  "example f 1; f x = g; g : Nat; f : Nat -> Nat" => "none"
  "f : Nat -> Nat; f f = f"                       => "none"
  "f : Nat; f : Nat"                              => "`f` already has a signature"
  "f : Int"                                       => "there's no type `Int`"
  "f = Z"                                         => "`f` has no signature"
  "f : Nat -> Nat; f = Z"                         => "`f` takes 1 argument, but has 0"
  "f : Nat -> Nat; f x = f"                       => "`f` takes 1 argument, but has 0"
  "f : Nat -> Nat; f x = x x"                     => "`x` takes 0 arguments, but has 1"
  "f : Nat -> Nat; f (x y) = y"                   => "`x` takes 0 arguments, but has 1"
  "f : List -> Nat; f (Cons x) = x"               => "`Cons` takes 2 arguments, but has 1"
  "f : Nat -> Nat -> Nat; f x (S x) = x"          => "`x` is in these patterns twice"
  "f : Nat -> Nat; f x = y"                       => "there's no variable or function `y`"
  "f : Nat -> Nat; f _ = _"                       => "`_` can only be a pattern"
  "f : Nat -> Nat; f (let x = Z in x) = 0"        => "a `let` can only be on the right side of an equation"
  "example Maybe"                                 => "there's no constructor `Maybe`"
}

test "a type is checked wherever one is wanted" {
  declarations = each(
    "f : Bool -> Nat; f Z = Z",
    "f : Bool -> Nat; f 0 = Z",
    "f : Nat -> Bool; f x = x",
    "f : Bool; f = 1",
    "f : Bool; f = Z",
    "f : Bool -> Nat; f x = f (f x)",
  )
  expect mistake(declarations) == "expected the type `Bool`, but this has the type `Nat`"
}

test "a number in a pattern is its tree" {
  equations = program_of("f : Nat -> Nat; f 2 = 0; f (S (S Z)) = 0").functions[0].equations
  expect equations[0].patterns == equations[1].patterns
}

test "numbers need a Nat of the right shape" {
  declared = each("data N = Z | S N", "data Nat = Z | S Nat | W", "data Nat = Z | S Nat Nat")
  expect file(syntax.parse("example 1\n{declared}")) fails source.Problem { at: 8, .. }
  expect file(syntax.parse("example 1\ndata Nat = Next Nat | None")).examples.size == 1
}

test "a number in a pattern is at most 10,000, though one in an expression may be any" {
  expect mistake("f : Nat -> Nat; f 10000 = 9223372036854775807") == "none"
  pattern = each("10001", "65535", "(S 1000000)", "9223372036854775807")
  expect mistake("f : Nat -> Nat; f {pattern} = 0")
    == "a number in a pattern can be at most 10,000, since it becomes that many nested folds"
}

test "equations have to work whatever a type variable is" {
  expect mistake("f : a -> b -> a; f x _ = x; g : Nat; g = f (f 1 True) Nil") == "none"
  expect mistake("f : a -> Nat; f {each("Z", "0")} = 0")
    == "expected the type `a`, but this has the type `Nat`"
  expect mistake("f : a; f = 0") == "expected the type `a`, but this has the type `Nat`"
  expect mistake("f : a -> b -> a; f _ y = y") == "expected the type `a`, but this has the type `b`"
  expect mistake("f : a -> a -> a; example f 1 True")
    == "expected the type `Nat`, but this has the type `Bool`"
  expect mistake("f : Nat a") == "`Nat` takes 0 arguments, but has 1"
}

test "an expression whose type would contain itself is a mistake" {
  declarations = "data P a b = P a b; one : P a a -> Nat; other : P a (P a a)"
  expect mistake("{declarations}; {each("example", "f : Nat; f =")} one other")
    == "a type here would have to contain itself"
}
