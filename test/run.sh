#!/bin/sh
# Tests the output and exit codes of the built program, $PROGRAM. It runs in an empty folder.
set -eu

# Runs a command, saves what it prints in the files out and err, and checks its exit code. None of
# them takes more than a few seconds, unless its time grows faster than its input and output.
expect_exit() {
  expected_code=$1
  shift
  code=0
  timeout 30 "$@" > out 2> err || code=$?
  if [ "$code" != "$expected_code" ]; then
    echo "$*: expected exit code $expected_code, but got $code: $(cat err)"
    exit 1
  fi
}

expect_text() {
  grep -qF -- "$2" "$1" || { echo "expected '$2' in $1, but got: $(cat "$1")"; exit 1; }
}

# Writes `(HEAD (HEAD … INNERMOST TAIL) TAIL)`, given the depth, HEAD, INNERMOST and TAIL.
nest() {
  awk -v depth="$1" -v head="$2" -v innermost="$3" -v tail="${4:-}" 'BEGIN {
    for (i = 0; i < depth; i++) printf "(%s ", head
    printf "%s", innermost
    for (i = 0; i < depth; i++) printf "%s)", tail
  }'
}

cat > arithmetic <<'END'
data Nat = Zero | Succ Nat
add : Nat -> Nat -> Nat
add Zero n = n
add (Succ m) n = Succ (add m n)
END

# Evaluating and printing go far deeper than the call stack could.
cat arithmetic - > in <<'END'
data Stack = Bottom | Push Stack Nat
pile : Nat -> Stack
pile Zero = Bottom
pile (Succ n) = Push (pile n) n
example add 1000000 1
example pile 1000000
END
expect_exit 0 "$PROGRAM" in
expect_text out 'by equations: 1000001'
expect_text out 'by folds:     1000001'
expect_text out ' 999998) 999999'

# Each number is one more than the last, and none is counted from zero to be printed.
cat arithmetic - > in <<'END'
data List = Nil | Cons Nat List
up : Nat -> Nat -> List
up Zero _ = Nil
up (Succ n) first = Cons first (up n (Succ first))
example up 500000 Zero
END
expect_exit 0 "$PROGRAM" in
expect_text out '(Cons 499998 (Cons 499999 Nil))'

# Each of 20,000 calls goes through as many as 1,000 nested folds.
cat arithmetic - > in <<'END'
hit : Nat -> Nat
hit 1000 = 1
hit _ = 0
count : Nat -> Nat
count Zero = 0
count (Succ n) = add (hit n) (count n)
example count 20000
END
expect_exit 0 "$PROGRAM" in
expect_text out 'by equations: 1'
expect_text out 'by folds:     1'

# Each kind of tree that's written out, 20,000 levels deep. The long name makes it 10 MB, which is
# too much to copy at each level.
node=$(awk 'BEGIN { while (i++ < 500) printf "N" }')

expect_deep() {
  printf 'data T = Leaf | %s T\nf : T -> T\n%s\n' "$node" "$2" > in
  expect_exit "$1" "$PROGRAM" in
  expect_text "$3" "($node $4))))"
}

expect_deep 0 "f x = $(nest 20000 "$node" x)" out x
expect_deep 0 "f x = x
example f $(nest 20000 "$node" Leaf)" out Leaf
expect_deep 1 "f x = f $(nest 20000 "$node" x)" err x
expect_deep 1 "f $(nest 20000 "$node" x) = f x" err x

# A long chain of definitions, each written before the one that it calls.
cp arithmetic in
awk 'BEGIN {
  for (i = 0; i <= 50000; i++) {
    print "f" i " : Nat -> Nat"
    print "f" i " Zero = " (i < 50000 ? "add 1 (f" (i + 1) " 2)" : "0")
    print "f" i " (Succ n) = f" i " n"
  }
  print "example f0 3"
}' >> in
expect_exit 0 "$PROGRAM" in
expect_text out 'by folds:     50000'

# Expects an exit code for the file `in`, within 10 s and 1 GB. The peak is measured, by GNU time,
# since STET_MEMORY doesn't stop this command.
expect_within_limits() {
  expect_exit "$1" time -f %M -o usage timeout 10 "$PROGRAM" in
  peak=$(($(tail -n 1 usage) * 1024))
  if [ "$peak" -le 0 ] || [ "$peak" -ge 1000000000 ]; then
    echo "expected a peak of under 1 GB, but got $peak bytes"
    exit 1
  fi
}

# A definition that's too large is refused within 10 s and 1 GB, and the rest is still printed.
expect_too_large() {
  cat arithmetic - > in
  expect_within_limits 1
  expect_text err 'would be too large'
  expect_text out 'add = fun'
}

printf 'f : Nat -> Nat\nf 10000 = 1\nf _ = 0\n' | expect_too_large

# Each case of the first equations goes through the 2,000 that are hidden behind them.
awk 'BEGIN {
  print "data K = A | B | C | D | E"
  for (i = 0; i < 12; i++) { types = types "K -> "; blanks = blanks " _" }
  print "f : " types "Nat -> Nat"
  for (i = 0; i < 12; i++) print "f" substr(blanks, 1, 2 * i) " A" substr(blanks, 2 * i + 1) " = 1"
  print "f" blanks " _ = 0"
  for (i = 0; i < 2000; i++) print "f" blanks " " i " = 2"
}' | expect_too_large

# Writes a ring, given its numbers of functions and of other constructors, and what the last passes.
ring() {
  awk -v count="$1" -v others="$2" -v last="$3" 'BEGIN {
    printf "data Key = Next Key"
    for (i = 0; i < others; i++) printf " | K%d", i
    for (i = 0; i < count; i++) {
      call = i + 1 < count ? "f" (i + 1) " k" : "f0 " last
      printf "\nf%d : Key -> Nat\nf%d (Next k) = %s\nf%d _ = 0", i, i, call, i
    }
  }'
}

# No member of the ring looks past its own node, but each has a case for 1,000 constructors.
ring 15000 1000 k | expect_too_large
ring 30000 1000 k | expect_too_large

# Each function gets a line about the one call that doesn't shrink.
ring 8000 300 '(Next k)' | cat arithmetic - > in
expect_within_limits 1
expect_text err 'no argument shrinks'
expect_text err 'argument 1 of `f0`: `f0 (Next k)` passes `Next k`, which isn'\''t a direct part of any'
expect_text err 'argument 1 of `f7999`: `f0 (Next k)` passes `Next k`'

cat arithmetic - > generic <<'END'
data List a = Nil | Cons a (List a)
data Pair a b = Pair a b
twice : a -> Pair a a
twice x = Pair x x
same : a -> a -> Nat
same _ _ = 0
END

expect_generic() {
  printf '%s\n' "$2" | cat generic - > in
  expect_within_limits "$1"
  expect_text "$3" "$4"
}

# Inferred types that are 2^10,000 names long, or 20,000 levels deep, are never written out.
doubled=$(nest 10000 twice x)
expect_generic 0 "f : a -> Nat
f x = same $doubled $doubled
example f 1" out 'by folds:     0'
expect_generic 2 "f : a -> Nat
f x = same $doubled $(nest 10000 twice 0)" err 'expected the type `a`'
expect_generic 1 "f : List b -> a -> Nat
f (Cons _ Nil) x = f Nil $doubled" err 'changes type'
expect_generic 0 "example same Nil $(nest 20000 Cons 1 ' Nil')" out 'by folds:     0'
expect_generic 2 "data T = T $(nest 20000 List T)" err 'over 1,000 names'

# Writes a chain of `let`s, given its length and the value that each names, which may use `x`.
lets() {
  awk -v count="$1" -v value="$2" 'BEGIN { while (i++ < count) printf "let x = %s in ", value }'
}

# Names that double reach the size limit after 21 steps. Past it, they're never written out.
expect_generic 0 "f : Nat -> Nat
f x = $(lets 21 'add x x')x" out '(add x x))))'
expect_generic 1 "f : Nat -> Nat
f x = $(lets 22 'add x x')x" err 'the translation of `f` would be too large'
expect_generic 1 "f : a -> Nat
f x = $(lets 20000 'Pair x x')same x x" err 'the translation of `f` would be too large'
expect_text out 'add = fun'
expect_generic 1 "f : Nat -> Nat
f x = $(lets 20000 'add x x')f x" err 'no argument shrinks'

# Each use of a name has its own type, right up to the size limit. Past it, those aren't worked out.
open_names() {
  printf '%s\n' 'sum : List Nat -> Nat' 'sum _ = 0' 'first : a -> b -> a' 'first x _ = x'
  printf '%s\n' 'f : Nat -> Nat -> List a -> Nat' 'f Zero _ _ = 0' 'f _ 9 _ = 0'
  echo "f (Succ n) _ _ = let x = Nil in $1"
}

expect_generic 0 "$(open_names "let x = add (f n 0 x) (sum x) in $(lets 15 'add x x')x")" \
  out '(add (rec_n 0 Nil) (sum Nil))'
for count in 20 21 20000; do
  expect_generic 1 "$(open_names "$(lets $count 'Pair x x')first (f n 0 Nil) x")" err 'too large'
  expect_generic 1 "$(open_names "let x = f n 0 x in $(lets $count 'add x x')x")" err 'too large'
done
expect_generic 1 "$(open_names "first (add (f n 0 x) (sum x)) ($(lets 20 'Pair x x')x)")" \
  err 'too large'

# A million uses of a name don't each follow the 20,000 names that it stands for.
expect_generic 0 "f : Nat -> Nat
f x = $(lets 20000 x)$(lets 20 'add x x')x" out '(add x x))))'

# Each case has a handler for each of 100 inner types.
expect_generic 1 "data T a = Leaf | T $(nest 100 List '(T a)')
g : Nat -> Nat -> T a -> Nat
g 50 _ _ = 0
g _ 50 _ = 0
g _ _ Leaf = 1
g _ _ _ = 2" err 'the translation of `g` would be too large'
expect_text out 'T.induction_100'

printf 'spin : Nat -> Nat\nspin n = spin n\n' | cat - arithmetic > in
expect_exit 1 "$PROGRAM" < in
expect_text err '<stdin>:2:10:   argument 1 of `spin`: `spin n` passes `n`'

echo 'f (x = y' > in
expect_exit 2 "$PROGRAM" in
expect_text err 'in:1:6: expected'

expect_exit 2 "$PROGRAM" missing
expect_text err 'no such file or folder'

expect_exit 0 "$PROGRAM" --help
expect_text out usage
