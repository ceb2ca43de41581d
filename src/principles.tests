import ./syntax

// The sections for the input's last family.
fn written(text: Str) -> List<Text> {
  schema = Schema(syntax.parse(text).types)
  sections(schema, schema.families[schema.families.size - 1])
}

test "a tree's fold and principle recur on its children, and not on its labels" {
  expect written("data Nat = Z | S Nat\ndata Tree = Leaf | Fork Tree Nat Tree").join("\n") == """
    data Tree = Leaf | Fork Tree Nat Tree
    Tree.fold :
      forall (R : Type),
      (on_Leaf : R) ->
      (on_Fork : Tree -> Nat -> Tree -> R -> R -> R) ->
      Tree -> R
    Tree.fold on_Leaf on_Fork Leaf = on_Leaf
    Tree.fold on_Leaf on_Fork (Fork x1 x2 x3) = on_Fork x1 x2 x3 (Tree.fold on_Leaf on_Fork x1) (Tree.fold on_Leaf on_Fork x3)
    Tree.induction :
      forall (P : Tree -> Prop),
      P Leaf ->
      (forall (x1 : Tree) (x2 : Nat) (x3 : Tree), P x1 -> P x3 -> P (Fork x1 x2 x3)) ->
      forall (x : Tree), P x
    """
}

test "mutually defined types share their handlers and their cases" {
  [declared, _, forest_fold, tree_induction, forest_induction] =
    written("data Tree = Node Forest\ndata Forest = Nil | Cons Tree Forest") else panic("five")
  expect declared == "data Tree = Node Forest\ndata Forest = Nil | Cons Tree Forest"
  expect forest_fold == """
    Forest.fold :
      forall (R1 : Type) (R2 : Type),
      (on_Node : Forest -> R2 -> R1) ->
      (on_Nil : R2) ->
      (on_Cons : Tree -> Forest -> R1 -> R2 -> R2) ->
      Forest -> R2
    Forest.fold on_Node on_Nil on_Cons Nil = on_Nil
    Forest.fold on_Node on_Nil on_Cons (Cons x1 x2) = on_Cons x1 x2 (Tree.fold on_Node on_Nil on_Cons x1) (Forest.fold on_Node on_Nil on_Cons x2)
    """

  premises = indented("""
    forall (P1 : Tree -> Prop) (P2 : Forest -> Prop),
    (forall (x1 : Forest), P2 x1 -> P1 (Node x1)) ->
    P2 Nil ->
    (forall (x1 : Tree) (x2 : Forest), P1 x1 -> P2 x2 -> P2 (Cons x1 x2)) ->
    """)
  expect tree_induction == "Tree.induction :\n{premises}\n  forall (x : Tree), P1 x"
  expect forest_induction == "Forest.induction :\n{premises}\n  forall (x : Forest), P2 x"
}

test "generated names don't hide the user's" {
  text = written("data R = P | P' R").join("\n")
  expect text.contains("(on_P' : R -> R' -> R')")
  expect text.contains("(forall (x1 : R), P'' x1 -> P'' (P' x1))")
}

// The name that a principle's first line gives to a type's property.
fn property_of(binders: Str, type_name: Str) -> Text {
  (before, some(_)) = binders.cut_text(" : {type_name} -> Prop)") else panic("it has a property")
  before.cut_last('(').1 else panic("a binder is in parentheses")
}

test "however three types contain each other, a field has a hypothesis just if it leads back" {
  for links in 0..512 {
    fields = List.filled_by(3, from => [0, 1, 2].filter(to => (links >> (3 * from + to)) & 1 == 1))
    declared =
      [0, 1, 2].map(at => "data T{at} = L{at} | C{at}" + fields[at].map(to => " T{to}").join(""))
    schema = Schema(syntax.parse(declared.join("\n")).types)
    all = schema.families.flat_map(family => sections(schema, family))
    for at in 0..3 {
      [principle] = all.filter(each => each.starts_with("T{at}.induction")) else panic("just one")
      lines = principle.lines()
      expect lines.count(line => line.ends_with(" L{at} ->")) == 1
      [case] = lines.filter(line => line.contains("C{at}")) else panic("each node has one case")
      expect case.contains(" {property_of(lines[1], "T{at}")} (C{at} ") or fields[at].is_empty()
      expect lines.last() == "  forall (x : T{at}), {property_of(lines[1], "T{at}")} x"
      for position, to in fields[at] {
        leads_back = to == at or fields[to].any(via => via == at or fields[via].has(at))
        expect case.contains(" x{position + 1} ->") == leads_back
        if leads_back {
          expect case.contains(" {property_of(lines[1], "T{to}")} x{position + 1} ->")
        }
      }
    }
  }
}

test "a generated name gives way to a parameter, and to an earlier handler" {
  expect written("data T x x1 on_A = A x1 (T x x1 on_A) | A'").join("\n") == """
    data T x x1 on_A = A x1 (T x x1 on_A) | A'
    T.fold :
      forall (x : Type) (x1 : Type) (on_A : Type) (R : Type),
      (on_A' : x1 -> T x x1 on_A -> R -> R) ->
      (on_A'' : R) ->
      T x x1 on_A -> R
    T.fold on_A' on_A'' (A x1' x2) = on_A' x1' x2 (T.fold on_A' on_A'' x2)
    T.fold on_A' on_A'' A' = on_A''
    T.induction :
      forall (x : Type) (x1 : Type) (on_A : Type) (P : T x x1 on_A -> Prop),
      (forall (x1' : x1) (x2 : T x x1 on_A), P x2 -> P (A x1' x2)) ->
      P A' ->
      forall (x' : T x x1 on_A), P x'
    """
}

test "a list of children joins its tree's family, with a numbered fold and principle" {
  [declared, _, list_fold, _, list_induction] = written(
    "data List t = Nil | Cons t (List t)\ndata Rose a = Node a (List (Rose a))"
  ) else panic("five")

  expect declared == "data Rose a = Node a (List (Rose a))"
  expect list_fold.starts_with("""
    Rose.fold_1 :
      forall (a : Type) (R1 : Type) (R2 : Type),
      (on_Node : a -> List (Rose a) -> R2 -> R1) ->
      (on_Nil : R2) ->
      (on_Cons : Rose a -> List (Rose a) -> R1 -> R2 -> R2) ->
      List (Rose a) -> R2
    Rose.fold_1 on_Node on_Nil on_Cons Nil = on_Nil
    """)
  expect list_induction == """
    Rose.induction_1 :
      forall (a : Type) (P1 : Rose a -> Prop) (P2 : List (Rose a) -> Prop),
      (forall (x1 : a) (x2 : List (Rose a)), P2 x2 -> P1 (Node x1 x2)) ->
      P2 Nil ->
      (forall (x1 : Rose a) (x2 : List (Rose a)), P1 x1 -> P2 x2 -> P2 (Cons x1 x2)) ->
      forall (x : List (Rose a)), P2 x
    """
}
