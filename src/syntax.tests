// Writes a phrase with all of its grouping shown.
fn outline(phrase: Phrase) -> Text {
  head = match phrase.head {
    :name(text) | :constructor(text) => "{text}"
    :number(count) => "{count}"
    :wildcard => "_"
    :let(named) => "<{named.name.text} = {outline(named.stands_for)}; {outline(named.body)}>"
  }

  if phrase.arguments.is_empty() { return head }
  "{head}[{phrase.arguments.map(outline).join(", ")}]"
}

test "each kind of declaration is read" {
  file = parse("data T = A | B T U\nf : T -> U -> V\nf (B x _) 2 = g (h x') ((A))\nexample f A 0")
  expect file.types[0].alternatives.map(each => each.fields.size) == [0, 2]
  expect file.signatures[0].parameters.map(each => each.name.text) == ["T", "U"]
  expect file.signatures[0].result.name.text == "V"
  expect file.equations[0].patterns.map(outline) == ["B[x, _]", "2"]
  expect outline(file.equations[0].body) == "g[h[x'], A]"
  expect file.examples.map(outline) == ["f[A, 0]"]
}

test "an indented line continues a declaration, across comments and blank lines" {
  lines = ["example f -- one", "", "-- café", "  x", "\ty", "example g"]
  expect parse(lines.join(each("\n", "\r\n"))).examples.map(outline) == ["f[x, y]", "g"]
}

fn right_side(text: Str) -> Text { outline(parse("f = {text}").equations[0].body) }

test right_side {
  "let x = g y in h x y"              => "<x = g[y]; h[x, y]>"
  "let x = 1 in let y = x in S y"     => "<x = 1; <y = x; S[y]>>"
  "let x = let y = 1 in S y in S x"   => "<x = <y = 1; S[y]>; S[x]>"
  "g (let x = (S y) in S x) z"        => "g[<x = S[y]; S[x]>, z]"
  "let in"                            => "let[in]"
  "g let x in y"                      => "g[let, x, in, y]"
  "let in = 1 in g in in"             => "<in = 1; g[in, in]>"
  "let let = let y in let"            => "<let = let[y]; let>"
  "let x = in y in x"                 => "<x = in[y]; x>"
  "let x = g (in) (S in) in x"        => "<x = g[in, S[in]]; x>"
  "let x = let in let y = x in let y" => "<x = let; <y = x; let[y]>>"
}

test "`let` is still a name on the left of an `=`" {
  file = parse("let x = x\nf let x = let\ng (let) = let\nh = 1\ndata T let in = T")
  expect file.equations.map(each => each.patterns.map(outline).join(" "))
    == ["x", "let x", "let", ""]
}

expect parse("  -- nothing\n") == File {}

fn mistake(text: Str) -> Text {
  _ = parse(text) catch e { return "{e.at}: {e.message}" }
  "none"
}

test mistake {
  "f x =\ng"                    => "5: expected a name, a number or `(`, but found the end of the declaration"
  "f (x = y"                    => "5: expected `)`, but found `=`"
  "data List A = Nil"           => "10: expected `=`, but found `A`"
  "data T = a"                  => "9: expected a constructor's capitalized name, but found `a`"
  "f : T -> 1"                  => "9: expected a type, but found `1`"
  "f : (a -> b) -> b"           => "7: expected `)`, but found `->`"
  "f : a T"                     => "6: expected the end of the declaration, but found `T`"
  "example (f x) y"             => "14: expected the end of the declaration, but found `y`"
  "fun = A"                     => "0: expected `data`, `example` or a function's name, but found `fun`"
  "f = let x = 1"               => "13: expected `in`, but found the end of the declaration"
  "f = let x = 1 in"            => "16: expected a name, a number or `(`, but found the end of the declaration"
  "f = S let x = 1 in x"        => "6: a `let` needs parentheses to be an argument"
  "f = let _ = 1 in 2"          => "4: a `let` needs one name, written like a variable, with no arguments"
  "f = let X = 1 in X"          => "4: a `let` needs one name, written like a variable, with no arguments"
  "f = let g x = x in g 1"      => "4: a `let` needs one name, written like a variable, with no arguments"
  "example 1 + 2"               => "10: this character isn't allowed outside a comment"
  "example 2x"                  => "8: `2x` isn't a name: a name starts with a letter"
  "example 9223372036854775808" => "8: this number is too large"
}
