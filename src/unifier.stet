// Finds types for some unknowns, so that pairs of types that mention them become equal.
//
// An unknown is a type variable. A solution can be exponentially longer than the pairs, so it's
// kept as a graph, and no part of it is compared twice.
import ./schema { Schema, TypeId }
import ./types { Type }

// The arguments of a `known` type are all unknowns.
type Cell = open | fixed | known(Type) | same_as(Size)

pub type Unifier {
  cells: List<Cell>,
  undo: List<(Size, Cell)> = [],  // what the latest `unify` overwrote
}

// A node's arguments are earlier nodes. Unknowns that were made equal have the same node.
pub data Solution { nodes: List<Node> = [], node_of: List<Size> = [] }
pub type Node = variable(Size) | applied(TypeId, List<Size>)

// The first `fixed` variables are a signature's, so each equals only itself.
pub fn Unifier.new(fixed: Size) -> Unifier { Unifier { cells: List.filled(fixed, Cell.fixed) } }

pub fn Unifier.fresh(edit self, count: Size) -> List<Type> {
  claim result.size == count

  @cells.grow_by(count, :open)
  types.variables(@cells.size - count, count)
}

// Makes two types equal, or else changes nothing. It takes time in proportion to their lengths. It
// lets a type contain itself, which `solution` finds, since looking each time would be quadratic.
pub fn Unifier.unify(edit self, left: Type, right: Type) -> Bool {
  if left == right { return true }
  @undo.clear()
  var pairs: List<(Type, Type)> = [(left, right)]
  while pairs.pop() is some((one, other)) {
    if @join(one, other, edit pairs) { continue }
    while @undo.pop() is some((unknown, cell)) { @cells[unknown] = cell }
    return false
  }

  true
}

// Makes the tops of two types equal, and adds what that asks of their arguments to `pairs`.
fn Unifier.join(edit self, left: Type, right: Type, edit pairs: List<(Type, Type)>) -> Bool {
  match (left, right) {
    (:variable(one), :variable(other)) => @merge(@root(one), @root(other), edit pairs)
    (:applied(_, _), :variable(_)) => @join(right, left, edit pairs)
    (:variable(unknown), :applied(_, _)) => {
      root = @root(unknown)
      match @cells[root] {
        :open => @set(root, @cell_for(right))
        :known(held) => pairs.push((held, right))
        :fixed | :same_as(_) => return false
      }

      true
    }
    (:applied(one, parts), :applied(other, others)) => {
      if one != other { return false }
      for at, part in parts { pairs.push((part, others[at])) }
      true
    }
  }
}

fn Unifier.merge(edit self, one: Size, other: Size, edit pairs: List<(Type, Type)>) -> Bool {
  if one == other { return true }
  if @cells[other] is :open {
    @set(other, :same_as(one))
    return true
  }

  if @cells[one] is :known(left) and @cells[other] is :known(right) {
    pairs.push((left, right))
  } else if @cells[one] is not :open {
    return false
  }

  @set(one, :same_as(other))
  true
}

fn Unifier.cell_for(edit self, written: Type) -> Cell {
  :applied(id, parts) = written else panic("a variable has its cell already")
  var unknowns = copy parts.value
  for edit part in unknowns {
    if part is :variable(_) { continue }
    cell = @cell_for(part)
    part = :variable(@add_cell(cell))
  }

  :known(:applied(id, Frozen.of(unknowns)))
}

// The unknown that stands for all that have been made equal to this one.
fn Unifier.root(edit self, unknown: Size) -> Size {
  var root = unknown, step = unknown
  while @cells[root] is :same_as(next) { root = next }
  while @cells[step] is :same_as(next) and next != root {
    @set(step, :same_as(root))
    step = next
  }

  root
}

fn Unifier.root_of(edit self, unknown: Type) -> Size {
  :variable(number) = unknown else panic("only an unknown has a root")
  @root(number)
}

fn Unifier.add_cell(edit self, take cell: Cell) -> Size {
  @cells.push(cell)
  @cells.size - 1
}

fn Unifier.set(edit self, unknown: Size, take cell: Cell) {
  @undo.push((unknown, replace(edit @cells[unknown], cell)))
}

// The same for any two unknowns that have been made equal to each other.
pub fn Unifier.representative(edit self, unknown: Type) -> Type { :variable(@root_of(unknown)) }

// Says what each root that has been met becomes, in one copy of some types.
pub type Renaming { copies: Map<Size, Size> = Map() }

// Copies an unknown's type, with a fresh unknown for each that's open in it. `apply_renaming` makes
// the same change to other types. The type mustn't contain itself.
pub fn Unifier.fresh_copy(edit self, unknown: Type) -> (Type, Renaming) {
  var renaming = Renaming {}
  top = @root_of(unknown)
  var walk = Walk([top])
  while @advance(edit walk, each => not renaming.copies.has(each)) is some(root) {
    renaming.copies[root] = if @cells[root] is :open {
      @add_cell(:open)
    } else {
      @rebuilt(root, renaming)
    }
  }

  (:variable(renaming.copies[top]), renaming)
}

// Replaces what `fresh_copy` did. Any other open unknown stays shared with the original.
pub fn Unifier.apply_renaming(edit self, unknown: Type, edit renaming: Renaming) -> Type {
  top = @root_of(unknown)
  var walk = Walk([top])
  while @advance(edit walk, each => not renaming.copies.has(each)) is some(root) {
    renaming.copies[root] = @rebuilt(root, renaming)
  }

  :variable(renaming.copies[top])
}

// A root's type on the copies of its arguments. If none of those changed, it's its own copy.
fn Unifier.rebuilt(edit self, root: Size, renaming: Renaming) -> Size {
  (id, arguments) = @application(root) else return root
  if arguments.all(each => renaming.copies[each] == each) { return root }
  copied = arguments.map(each => Type.variable(renaming.copies[each]))
  @add_cell(:known(:applied(id, Frozen.of(copied))))
}

// Returns none if a type would have to contain itself. An unknown that's still open stays a
// variable.
pub fn Unifier.solution(edit self) -> Solution? {
  @solved(List.filled_by(@cells.size, unknown => @root(unknown)))
}

// Solves for just these unknowns, so `node_of` has one node for each of them.
pub fn Unifier.solution_for(edit self, unknowns: [Type]) -> Solution? {
  @solved(unknowns.map(unknown => @root_of(unknown)))
}

fn Unifier.solved(edit self, roots: [Size]) -> Solution? {
  var nodes = List<Node>(), numbers = List<Size?>.filled(@cells.size, none)
  var walk = Walk(roots), is_met = List.filled(@cells.size, false)
  while @advance(edit walk, each => not replace(edit is_met[each], true)) is some(root) {
    if @application(root) is some((id, arguments)) {
      // An argument only comes later if the type contains itself.
      if arguments.any(each => numbers[each] is none) { return none }
      nodes.push(:applied(id, arguments.map(each => numbers[each] else panic("it's been visited"))))
    } else {
      nodes.push(:variable(root))
    }

    numbers[root] = nodes.size - 1
  }

  Solution { nodes, node_of: roots.map(root => numbers[root] else panic("it's been visited")) }
}

// A walk through the types of some roots, which can be too deep to recur on. It enters a root
// before its arguments, and leaves it after them.
type Walk { moves: List<Move> }
type Move = enter(Size) | leave(Size)

fn Walk.new(roots: [Size]) -> Walk { Walk { moves: roots.map(root => Move.enter(root)) } }

// Returns the next root that a walk leaves. It only enters one that `is_new`.
fn Unifier.advance(edit self, edit walk: Walk, is_new: fn(Size) -> Bool) -> Size? {
  while walk.moves.pop() is some(move) {
    match move {
      :leave(root) => return root
      :enter(root) => if is_new(root) {
        :known(:applied(_, parts)) = copy @cells[root] else return root
        walk.moves.push(:leave(root))
        for part in parts { walk.moves.push(:enter(@root_of(part))) }
      }
    }
  }

  none
}

// If a root's type is known, this is its data type and the roots of its arguments.
fn Unifier.application(edit self, root: Size) -> (TypeId, List<Size>)? {
  :known(:applied(id, parts)) = copy @cells[root] else return none
  (id, parts.map(part => @root_of(part)))
}

const names_in_a_message = 50

// Writes what's known of a type so far. `names` are those of the fixed variables.
pub fn Unifier.written(edit self, shown: Type, schema: Schema, names: [Text]) -> Text {
  var names_left = names_in_a_message
  @outline(shown, names.size, edit names_left).written(schema, names + ["_", "..."])
}

// The variable after the fixed ones stands for all that's open, and the next for what's left out.
fn Unifier.outline(edit self, shown: Type, fixed: Size, edit names_left: Int) -> Type {
  if shown is :variable(unknown) and copy @cells[@root(unknown)] is :known(held) {
    return @outline(held, fixed, edit names_left)
  }

  if names_left == 0 { return :variable(fixed + 1) }
  names_left -= 1
  match shown {
    :variable(unknown) => :variable(min(@root(unknown), fixed))
    :applied(id, parts) => {
      :applied(id, Frozen.of(parts.map(part => @outline(part, fixed, edit names_left))))
    }
  }
}
