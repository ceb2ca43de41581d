// Turns a function's equations, whose patterns may nest and overlap, into a decision tree that
// looks at one node at a time, as a fold does. The first equation that matches wins.
import ./meaning { Tree, all_match, matches }
import ./program { Function, Pattern }
import ./schema { ConstructorId, Schema, TypeId }

// Numbers the values in hand: first the arguments, and then the fields of each node that has been
// split on the way here.
pub type Slot = Size

pub type Decision = equation(Size) | split(Split)
pub data Split { slot: Slot, subject: TypeId, branches: List<Branch> }
pub data Branch { constructor: ConstructorId, field_names: List<Text>, decision: Decision }

// Values that no equation matches, as a pattern for each slot.
pub data Uncovered { patterns: List<Pattern> }

// What an equation still asks of each slot.
data Row { equation: Size, patterns: List<Pattern> }

// Whether a decision picks this equation, when its slots hold these trees.
spec fn picks(decision: Decision, trees: [Tree], equation: Size) -> Bool {
  match decision {
    :equation(number) => number == equation
    :split(split) => {
      tree = trees.get(split.slot) else return false
      any branch in split.branches {
        has_shape(tree, branch.constructor, branch.field_names.size)
          and picks(branch.decision, trees + tree.fields, equation)
      }
    }
  }
}

spec fn has_shape(tree: Tree, constructor: ConstructorId, arity: Int) -> Bool {
  tree.constructor == constructor and tree.fields.size == arity
}

spec fn picks_first_match(decision: Decision, function: Function) -> Bool {
  every trees: [Tree] {
    every equation: Size {
      if trees.size == function.parameters.size and picks(decision, trees, equation) {
        function.equations.find_where(each => all_match(each.patterns, trees)) == equation
      }
    }
  }
}

spec fn first_match(rows: [Row], trees: [Tree]) -> Size? {
  at = try rows.find_where(row => all_match(row.patterns, trees))
  rows[at].equation
}

spec fn follows(decision: Decision, rows: [Row], width: Int) -> Bool {
  every trees: [Tree] {
    every equation: Size {
      if trees.size == width and picks(decision, trees, equation) {
        first_match(rows, trees) == equation
      }
    }
  }
}

spec fn branch_follows(branch: Branch, rows: [Row], width: Int, slot: Slot) -> Bool {
  every trees: [Tree] {
    every equation: Size {
      if slot < trees.size
          and trees.size == width
          and has_shape(trees[slot], branch.constructor, branch.field_names.size)
          and picks(branch.decision, trees + trees[slot].fields, equation) {
        first_match(rows, trees) == equation
      }
    }
  }
}

pub fn decide(schema: Schema, function: Function) -> Decision {
  claim if succeeds { picks_first_match(result, function) }

  decide_rows(schema, rows_of(function), function.parameters.size)
}

// Like `decide`, but begins with the given argument, whether or not the patterns look at it.
pub fn split_argument(schema: Schema, function: Function, argument: Size) -> Split {
  claim if succeeds {
    result.slot == argument and picks_first_match(:split(result), function)
  }

  subject = function.parameters[argument]
  split_rows(schema, rows_of(function), function.parameters.size, argument, subject)
}

pub fn argument_names(function: Function) -> List<Text> {
  slot_names(rows_of(function), 0, function.parameters.size)
}

pub fn Split.branch(self, constructor: ConstructorId) -> read Branch {
  @branches.first_where(branch => branch.constructor == constructor) else {
    panic("a split has a branch for each constructor of its type")
  }
}

// The equations that some values lead to.
pub fn Decision.equations(self) -> List<Size> {
  match self {
    :equation(number) => [number]
    :split(split) => split.branches.flat_map(branch => branch.decision.equations())
  }
}

fn rows_of(function: Function) -> List<Row> {
  List.filled_by(function.equations.size, equation => {
    Row { equation, patterns: function.equations[equation].patterns }
  })
}

fn decide_rows(schema: Schema, rows: [Row], width: Size) -> Decision {
  require every row in rows { row.patterns.size == width }
  claim if succeeds { follows(result, rows, width) }

  // `follows` covers only lists that fit in memory, so a caller needs to know that the slots do.
  claim if succeeds { width <= Size.max_items() }

  first = rows.first() else fail Uncovered { patterns: wildcards(width) }
  for slot, pattern in first.patterns {
    if pattern is :node(constructor, _) {
      return :split(split_rows(schema, rows, width, slot, constructor.owner))
    }
  }

  :equation(first.equation)
}

fn split_rows(schema: Schema, rows: [Row], width: Size, slot: Slot, subject: TypeId) -> Split {
  require every row in rows { row.patterns.size == width }
  claim if succeeds { result.slot == slot and follows(:split(result), rows, width) }

  var branches = List<Branch>()
  for constructor in subject.constructors {
    branches.push(branch_for(schema, rows, width, slot, constructor))
  }

  Split { slot, subject, branches }
}

fn branch_for(
  schema: Schema,
  rows: [Row],
  width: Size,
  slot: Slot,
  constructor: ConstructorId,
) -> Branch {
  require every row in rows { row.patterns.size == width }
  claim if succeeds { branch_follows(result, rows, width, slot) }

  arity = constructor.fields.size
  remaining = narrowed_rows(rows, slot, constructor, arity)
  decision = decide_rows(schema, remaining, width + arity) catch Uncovered(inner) {
    var patterns = copy inner.patterns
    fields = patterns.split_off(width)
    patterns[slot] = :node(constructor, fields)
    fail Uncovered { patterns }
  }

  Branch { constructor, field_names: slot_names(remaining, width, arity), decision }
}

fn narrowed_rows(rows: [Row], slot: Slot, constructor: ConstructorId, arity: Size) -> List<Row> {
  claim every trees: [Tree] {
    if slot < trees.size
        and has_shape(trees[slot], constructor, arity)
        and (every row in rows { row.patterns.size == trees.size }) {
      first_match(result, trees + trees[slot].fields) == first_match(rows, trees)
    }
  }

  rows.filter_map(row => row.narrowed(slot, constructor, arity))
}

// What's left to ask once a slot's constructor is known, or none if the row asks for another.
fn Row.narrowed(self, slot: Slot, constructor: ConstructorId, arity: Size) -> Row? {
  claim if result is some(row) { row.equation == @equation }
  claim every trees: [Tree] {
    if trees.size == @patterns.size and has_shape(trees[slot], constructor, arity) {
      all_match(@patterns, trees)
        == (result is some(row) and all_match(row.patterns, trees + trees[slot].fields))
    }
  }

  :node(wanted, fields) = @patterns[slot]
    else return Row { equation: @equation, patterns: @patterns + wildcards(arity) }

  if wanted != constructor { return none }
  var patterns = @patterns + fields
  patterns[slot] = :wildcard
  Row { equation: @equation, patterns }
}

fn wildcards(count: Size) -> List<Pattern> { List.filled(count, Pattern.wildcard) }

// Names each slot as the user first did, so that the translation reads like the equations.
fn slot_names(rows: [Row], first: Slot, count: Size) -> List<Text> {
  claim result.size == count

  List.filled_by(count, offset => {
    for row in rows {
      if row.patterns[first + offset] is :variable(variable) { return variable.name }
    }

    "x{first + offset + 1}"
  })
}
