// These tests run the real main on a simulated machine.
import server/scenarios { CommandResult, run_command, write_file }
import ./samples { doublings }

fn with_tool(scene: fn()) { scenarios.run(main, autostart: false, scene) }

// The types that the tests below declare, and what's printed for each.
const bool_type = "data Bool = False | True\n"
const nat_type = "data Nat = Z | S Nat\n"
const list_type = "data List a = Nil | Cons a (List a)\n"
const pair_type = "data Pair a b = Pair a b\n"

const bool_output = """
  data Bool = False | True

  Bool.fold :
    forall (R : Type),
    (on_False : R) ->
    (on_True : R) ->
    Bool -> R
  Bool.fold on_False on_True False = on_False
  Bool.fold on_False on_True True = on_True

  Bool.induction :
    forall (P : Bool -> Prop),
    P False ->
    P True ->
    forall (x : Bool), P x\n
  """

const nat_output = """
  data Nat = Z | S Nat

  Nat.fold :
    forall (R : Type),
    (on_Z : R) ->
    (on_S : Nat -> R -> R) ->
    Nat -> R
  Nat.fold on_Z on_S Z = on_Z
  Nat.fold on_Z on_S (S x1) = on_S x1 (Nat.fold on_Z on_S x1)

  Nat.induction :
    forall (P : Nat -> Prop),
    P Z ->
    (forall (x1 : Nat), P x1 -> P (S x1)) ->
    forall (x : Nat), P x\n
  """

const list_output = """
  data List a = Nil | Cons a (List a)

  List.fold :
    forall (a : Type) (R : Type),
    (on_Nil : R) ->
    (on_Cons : a -> List a -> R -> R) ->
    List a -> R
  List.fold on_Nil on_Cons Nil = on_Nil
  List.fold on_Nil on_Cons (Cons x1 x2) = on_Cons x1 x2 (List.fold on_Nil on_Cons x2)

  List.induction :
    forall (a : Type) (P : List a -> Prop),
    P Nil ->
    (forall (x1 : a) (x2 : List a), P x2 -> P (Cons x1 x2)) ->
    forall (x : List a), P x\n
  """

const pair_output = """
  data Pair a b = Pair a b

  Pair.fold :
    forall (a : Type) (b : Type) (R : Type),
    (on_Pair : a -> b -> R) ->
    Pair a b -> R
  Pair.fold on_Pair (Pair x1 x2) = on_Pair x1 x2

  Pair.induction :
    forall (a : Type) (b : Type) (P : Pair a b -> Prop),
    (forall (x1 : a) (x2 : b), P (Pair x1 x2)) ->
    forall (x : Pair a b), P x\n
  """

// ## Samples

const examples: [(Str, Str)] = embed "../examples/"
const regressions: [(Str, Str)] = embed "../test/regressions/"

// NAME.eq has to print NAME.out. If it has a refusal, then NAME.err has the messages.
test "each example and each regression case gives the output that's beside it" with scenarios {
  files = Map.of(examples + regressions, ((name, text)) => ("{name}", "{text}"))
  expect files.size == examples.size + regressions.size
  name = each(files.keys().filter(file => file.ends_with(".eq"))).trim_suffix(".eq")
  stderr = files.get("{name}.err") else ""
  exit_code = if stderr.is_empty() { 0 } else { 1 }
  with_tool(() => {
    expect run_command("", input: files["{name}.eq"])
      == CommandResult { exit_code, stdout: files["{name}.out"], stderr }
  })
}

const readme: Str = embed "../README.md"

test "README.md shows its example and the output just as they are" {
  name = each("add.eq", "add.out")
  (_, text) = examples.first_where(file => file.0 == name) else panic("it's one of the examples")
  indented = text.lines().map(line => if line.is_empty() { "" } else { "    {line}" })
  expect readme.contains(":\n\n{indented.join("\n")}\n\n")
}

// ## Reading the input

test "a mistake is reported with its file, line and column" with scenarios {
  with_tool(() => {
    input = "-- é\nf (x = y\n"
    message = "2:6: expected `)`, but found `=`\n"
    write_file("in", input)
    expect run_command("in") == CommandResult { exit_code: 2, stderr: "in:{message}" }
    expect run_command("", input: input)
      == CommandResult { exit_code: 2, stderr: "<stdin>:{message}" }
  })
}

test "input that can't be read is reported" with scenarios {
  with_tool(() => {
    expect run_command("missing.eq")
      == CommandResult { exit_code: 2, stderr: "folds: \"missing.eq\": no such file or folder\n" }
    write_file("binary", [u8(255)])
    expect run_command("binary")
      == CommandResult { exit_code: 2, stderr: "folds: the input isn't UTF-8\n" }
  })
}

test "an empty input has nothing to translate, with or without a byte-order mark" with scenarios {
  with_tool(() => {
    expect run_command("", input: "") == CommandResult {}
    expect run_command("", input: "\u{feff}") == CommandResult {}
  })
}

// ## Line endings

test "a lone CR ends a comment, and a line in a message" with scenarios {
  with_tool(() => {
    looping =
      run_command("", input: "-- numbers\rdata Nat = Z | S Nat\rf : Nat -> Nat\rf n = f n\r")
    expect looping.exit_code == 1 and looping.stdout.contains("Nat.induction")
    expect looping.stderr.starts_with("<stdin>:3:1: refused `f`: no argument shrinks")

    equations = "f : Nat -> Nat\n-- the special case\rf Z = 5\nf n = n\n"
    special = run_command("", input: "data Nat = Z | S Nat\n{equations}example f 0\n")
    expect special.exit_code == 0
    expect special.stdout.ends_with("example f 0\n  by equations: 5\n  by folds:     5\n")

    message = "<stdin>:5:7: there's no variable or function `g`\n"
    expect run_command("", input: "data Nat = Z\r  | S Nat\r\nf : Nat -> Nat\r\rf n = g n\n")
      == CommandResult { exit_code: 2, stderr: message }
  })
}

table Ending | text: Str {
  lf         | "\n"
  cr_lf      | "\r\n"
  cr         | "\r"
}

// What can be added to a file that has `Nat` and a signature for `f`.
table Line     | text: Str {
  blank        | ""
  comment      | "-- é"
  equation     | "f Z = 5 -- a special case"
  last         | "f n = S"
  continuation | "  n"
  looping      | "f n = f n"
  example      | "example f 0"
}

test "the way that lines end changes nothing" (added: List<(Ending, Line)>) with scenarios {
  var plain = "data Nat = Z | S Nat\nf : Nat -> Nat", mixed = copy plain
  for (ending, line) in added {
    plain.add("\n{line.text}")

    // A CR and the LF of a blank line after it would be one CR LF, so a space keeps them apart.
    if mixed.ends_with("\r") and ending == :lf { mixed.add(" ") }
    mixed.add("{ending.text}{line.text}")
  }

  with_tool(() => {
    expect run_command("", input: mixed) == run_command("", input: plain)
  })
}

const trees: Str = embed "../examples/trees.eq"
const trees_output: Str = embed "../examples/trees.out"

test "a file gives the same output with each kind of line ending" with scenarios {
  with_tool(() => {
    input = trees.replace("\n", each(Ending.all).text)
    write_file("trees.eq", input)
    expect run_command("trees.eq") == CommandResult { stdout: trees_output }
    expect run_command("", input: input) == CommandResult { stdout: trees_output }
  })
}

// ## Refusals

test "a refusal exits with 1, and the rest is still printed" with scenarios {
  with_tool(() => {
    ran = run_command("", input: "data T = A | B\nf : T -> T\nf A = A\n")
    expect ran.exit_code == 1
    expect ran.stderr == "<stdin>:2:1: refused `f`: no equation covers `f B`\n"
    expect ran.stdout.contains("T.induction")
  })
}

test "an example that might never finish is skipped, and the others are evaluated" with scenarios {
  with_tool(() => {
    ran = run_command("", input: "data T = A\nf : T -> T\nf x = f x\nexample f A\nexample A")
    expect ran.exit_code == 1
    expect ran.stderr.lines().last() == "<stdin>:4:9: skipped this example: `f` was refused"
    expect ran.stdout.ends_with("P x\n\nexample A\n  by equations: A\n  by folds:     A\n")
  })
}

test "a missing case is refused at the signature, in the file that was named" with scenarios {
  with_tool(() => {
    write_file("logic.eq", "{bool_type}and : Bool -> Bool -> Bool\nand True y = y\n")
    stderr = "logic.eq:2:1: refused `and`: no equation covers `and False _`\n"
    expect run_command("logic.eq") == CommandResult { exit_code: 1, stdout: bool_output, stderr }
  })
}

test "an equation that can never apply is refused, with all that calls it" with scenarios {
  with_tool(() => {
    input = bool_type + """
      not : Bool -> Bool
      not True = False
      not False = True
      not _ = True
      same : Bool -> Bool
      same x = not (not x)
      example same True
      example False\n
      """
    stdout = "{bool_output}\nexample False\n  by equations: False\n  by folds:     False\n"
    stderr = """
      <stdin>:5:1: refused `not`: earlier equations cover all that this one does
      <stdin>:7:10: refused `same`: this calls `not`, which was refused
      <stdin>:8:9: skipped this example: `same` was refused\n
      """
    expect run_command("", input: input) == CommandResult { exit_code: 1, stdout, stderr }
  })
}

test "a constant that's defined by itself is refused" with scenarios {
  with_tool(() => {
    stderr = """
      <stdin>:2:1: refused `omega`: no argument shrinks in every recursive call
      <stdin>:3:11:   `omega` has no argument that could shrink\n
      """
    expect run_command("", input: "{nat_type}omega : Nat\nomega = S omega\n")
      == CommandResult { exit_code: 1, stdout: nat_output, stderr }
  })
}

// ## Numbers and names

test "`Nat` may have any constructors' names, and a variable that hides a function gets a prime"
    with scenarios {
  with_tool(() => {
    input = """
      data Nat = Next Nat | None
      n : Nat
      n = 2
      double : Nat -> Nat
      double None = 0
      double (Next n) = Next (Next (double n))
      example double n\n
      """
    stdout = """
      data Nat = Next Nat | None

      Nat.fold :
        forall (R : Type),
        (on_Next : Nat -> R -> R) ->
        (on_None : R) ->
        Nat -> R
      Nat.fold on_Next on_None (Next x1) = on_Next x1 (Nat.fold on_Next on_None x1)
      Nat.fold on_Next on_None None = on_None

      Nat.induction :
        forall (P : Nat -> Prop),
        (forall (x1 : Nat), P x1 -> P (Next x1)) ->
        P None ->
        forall (x : Nat), P x

      n : Nat
      n = 2

      double : Nat -> Nat
      double = fun arg1 =>
        Nat.fold
          (on_Next := fun n' rec_n => Next (Next rec_n))
          (on_None := 0)
          arg1

      example double n
        by equations: 4
        by folds:     4\n
      """
    expect run_command("", input: input) == CommandResult { stdout }
  })
}

test "a function or a variable may still be named `let` or `in`" with scenarios {
  with_tool(() => {
    input = nat_type + """
      let : Nat -> Nat
      let in = S in
      f : Nat -> Nat
      f in = let in
      example let (f 1)
      """
    stdout = """
      {nat_output}
      let : Nat -> Nat
      let = fun in => S in

      f : Nat -> Nat
      f = fun in => let in

      example let (f 1)
        by equations: 3
        by folds:     3\n
      """
    expect run_command("", input: input) == CommandResult { stdout }
  })
}

// ## Type parameters

test "a call that changes type is refused, and one that leaves a type open isn't" with scenarios {
  with_tool(() => {
    ran = run_command(
      "",
      input: nat_type + list_type + """
        wrap : Nat -> a -> Nat
        wrap Z x = 0
        wrap (S n) x = wrap n (Cons x Nil)
        count : Nat -> List a -> Nat
        count Z xs = 0
        count (S n) xs = S (count n Nil)
        example wrap 1 1
        example count 2 (Cons 7 Nil)
        """,
    )
    expect ran.exit_code == 1
    expect ran.stderr.starts_with(
      "<stdin>:5:16: refused `wrap`: `wrap n (Cons x Nil)` changes type"
    )
    expect ran.stdout == """
      {nat_output}
      {list_output}
      count : forall (a : Type), Nat -> List a -> Nat
      count = fun arg1 arg2 =>
        Nat.fold
          (on_Z := fun xs => 0)
          (on_S := fun n rec_n => fun xs => S (rec_n Nil))
          arg1 arg2

      example count 2 (Cons 7 Nil)
        by equations: 2
        by folds:     2\n
      """
  })
}

test "nothing shrinks in a call on a part of another type" with scenarios {
  with_tool(() => {
    ran = run_command(
      "",
      input: "{nat_type}{list_type}f : List (List a) -> Nat\nf (Cons Nil xs) = f Nil\nf _ = 0\n",
    )
    expect ran.exit_code == 1 and ran.stderr.contains("no argument shrinks")
    expect ran.stdout == "{nat_output}\n{list_output}"
  })
}

test "a changed parameter, or a type variable that's taken for a Nat, is a mistake" with scenarios {
  with_tool(() => {
    (added, words) = each(
      ("data Nest a = Leaf a | Deep (Nest (List a))", "unchanged"),
      ("first : List a -> Nat\nfirst Nil = 0\nfirst (Cons x xs) = x", "<stdin>:5:21:"),
    )
    ran = run_command("", input: "{nat_type}{list_type}{added}\n")
    expect ran.exit_code == 2 and ran.stdout == "" and ran.stderr.contains(words)
  })
}

// ## `let`

test "a name counts as its value in a recursive call" with scenarios {
  with_tool(() => {
    input = nat_type + """
      f : Nat -> Nat
      f Z = 0
      f (S n) = let n = S n in let r = f n in S r
      g : Nat -> Nat
      g Z = 0
      g (S n) = let m = n in S (S (g m))
      example g 2
      """
    ran = run_command("", input: input)
    expect ran.exit_code == 1 and ran.stderr.contains("<stdin>:4:34:")
    expect ran.stdout == """
      {nat_output}
      g : Nat -> Nat
      g = fun arg1 =>
        Nat.fold
          (on_Z := 0)
          (on_S := fun n rec_n => S (S rec_n))
          arg1

      example g 2
        by equations: 4
        by folds:     4\n
      """
  })
}

test "a name that's unused, used in its own value or used at two types is a mistake"
    with scenarios {
  with_tool(() => {
    pair = "{pair_type}f : Nat -> Pair (List Nat) (List (List Nat))\n"
    (input, words) = each(
      ("{nat_type}f : Nat -> Nat\nf n = let next = S n in n\n", "unused"),
      ("{nat_type}f : Nat -> Nat\nf n = let y = S y in y\n", "<stdin>:3:17:"),
      ("{nat_type}{list_type}{pair}f n = let none = Nil in Pair none none\n", "<stdin>:5:"),
    )
    ran = run_command("", input: input)
    expect ran.exit_code == 2 and ran.stdout == "" and ran.stderr.contains(words)
  })
}

test "a `let` in an example is a mistake" with scenarios {
  with_tool(() => {
    stderr = "<stdin>:2:12: a `let` can only be on the right side of an equation\n"
    expect run_command("", input: "{nat_type}example S (let x = 1 in x)\n")
      == CommandResult { exit_code: 2, stderr }
  })
}

test "a named call is refused if one of its uses changes its type" with scenarios {
  with_tool(() => {
    input = nat_type + list_type + """
      pick : a -> b -> a
      pick x _ = x
      size : List Nat -> Nat
      size _ = 0
      f : Nat -> List a
      f Z = Nil
      f (S n) = let r = f n in pick (pick Nil r) (size r)\n
      """
    stdout = """
      {nat_output}
      {list_output}
      pick : forall (a : Type) (b : Type), a -> b -> a
      pick = fun x x2 => x

      size : List Nat -> Nat
      size = fun x1 => 0\n
      """
    stderr = "<stdin>:9:19: refused `f`: `f n` changes type: "
      + "a recursive call has to use `f` at its own signature's type\n"
    expect run_command("", input: input) == CommandResult { exit_code: 1, stdout, stderr }
  })
}

test "names that double a recursive call are refused as too large" with scenarios {
  with_tool(() => {
    input = nat_type + pair_type + """
      size : a -> Nat
      size _ = 0
      f : Nat -> a -> Nat
      f Z _ = 0
      f (S n) y = {doublings("Pair", 40, "f n y")}size x
      example size 3\n
      """
    stdout = """
      {nat_output}
      {pair_output}
      size : forall (a : Type), a -> Nat
      size = fun x1 => 0

      example size 3
        by equations: 0
        by folds:     0\n
      """
    stderr = "<stdin>:5:1: refused `f`: the translation of `f` would be too large, at over 20 MB: "
      + "split it into smaller functions\n"
    expect run_command("", input: input) == CommandResult { exit_code: 1, stdout, stderr }
  })
}
