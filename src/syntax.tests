// Writes a phrase with all of its grouping shown.
fn outline(phrase: Phrase) -> Text {
  head = match phrase.head {
    :name(text) | :constructor(text) => "{text}"
    :number(count) => "{count}"
    :wildcard => "_"
  }

  if phrase.arguments.is_empty() { return head }
  "{head}[{phrase.arguments.map(outline).join(", ")}]"
}

test "each kind of declaration is read" {
  file = parse("data T = A | B T U\nf : T -> U -> V\nf (B x _) 2 = g (h x') ((A))\nexample f A 0")
  expect file.types[0].alternatives.map(each => each.fields.size) == [0, 2]
  expect file.signatures[0].parameters.map(each => each.name.text) == ["T", "U"]
  expect file.signatures[0].result.name.text == "V"
  expect file.equations[0].patterns.map(outline) == ["B[x, _]", "2"]
  expect outline(file.equations[0].body) == "g[h[x'], A]"
  expect file.examples.map(outline) == ["f[A, 0]"]
}

test "an indented line continues a declaration, across comments and blank lines" {
  lines = ["example f -- one", "", "-- café", "  x", "\ty", "example g"]
  expect parse(lines.join(each("\n", "\r\n"))).examples.map(outline) == ["f[x, y]", "g"]
}

expect parse("  -- nothing\n") == File {}

fn mistake(text: Str) -> Text {
  _ = parse(text) catch e { return "{e.at}: {e.message}" }
  "none"
}

test mistake {
  "f x =\ng"                    => "5: expected a name, a number or `(`, but found the end of the declaration"
  "f (x = y"                    => "5: expected `)`, but found `=`"
  "data List A = Nil"           => "10: expected `=`, but found `A`"
  "data T = a"                  => "9: expected a constructor's capitalized name, but found `a`"
  "f : T -> 1"                  => "9: expected a type, but found `1`"
  "f : (a -> b) -> b"           => "7: expected `)`, but found `->`"
  "f : a T"                     => "6: expected the end of the declaration, but found `T`"
  "example (f x) y"             => "14: expected the end of the declaration, but found `y`"
  "fun = A"                     => "0: expected `data`, `example` or a function's name, but found `fun`"
  "example 1 + 2"               => "10: this character isn't allowed outside a comment"
  "example 2x"                  => "8: `2x` isn't a name: a name starts with a letter"
  "example 9223372036854775808" => "8: this number is too large"
}
