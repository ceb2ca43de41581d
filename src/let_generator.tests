// Rewrites a program so that its right sides name some of their parts with `let`. Writing the names
// out by hand gives the program back. This file has no tests: it makes programs for others.
import random { Rng }
import ./syntax { Phrase }

data Tree { head: Text, parts: List<Tree> = [] }

// These are often a variable's, a function's or another `let`'s.
const usual_names: List<Text> = ["n", "x2", "rec_n", "v", "f0", "let", "y"]

// Each equation has to be on one line.
pub fn with_lets(definitions: Str, seed: Int) -> Text {
  var rng = random.new(seed), text = ""
  for line in definitions.lines() {
    if syntax.parse(line).equations is [equation] {
      text.add("{line.cut_text(" = ").0} = {written(edit rng, tree_of(equation.body))}\n")
    } else {
      text.add("{line}\n")
    }
  }

  text
}

fn tree_of(phrase: Phrase) -> Tree {
  match phrase.head {
    :name(head) | :constructor(head) => Tree { head, parts: phrase.arguments.map(tree_of) }
    :number(count) => Tree { head: "{count}" }
    :wildcard | :let(_) => panic("a right side starts with neither")
  }
}

fn written(edit rng: Rng, tree: Tree) -> Text {
  if rng.chance(if tree.parts.is_empty() { 0.1 } else { 0.5 }) {
    value = rng.choice(subtrees(tree)) else panic("a tree is one of its own")

    // The name may hide anything that only the value uses. Two `Nil`s may differ in type.
    name = rng.choice(usual_names + heads(value).filter(head => head[0] is 'a'..='z')) else "y"
    uses = subtrees(tree).count(each => each == value)
    is_free = not heads(replaced(tree, value, "")).has(name)
    if is_free and (uses == 1 or not heads(value).has("Nil")) {
      body = replaced(tree, value, name)
      return "let {name} = {written(edit rng, value)} in {written(edit rng, body)}"
    }
  }

  tree.head + tree.parts.map(part => " ({written(edit rng, part)})").join("")
}

fn subtrees(tree: Tree) -> List<Tree> { tree.parts.flat_map(subtrees) + [tree] }

fn heads(tree: Tree) -> List<Text> { subtrees(tree).map(each => each.head) }

fn replaced(tree: Tree, value: Tree, name: Str) -> Tree {
  if tree == value { return Tree { head: name } }
  Tree { head: tree.head, parts: tree.parts.map(part => replaced(part, value, name)) }
}
