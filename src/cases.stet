// Turns a function's equations, whose patterns may nest and overlap, into a decision tree that
// looks at one node at a time, as a fold does. The first equation that matches wins.
import ./program { Function, Pattern }
import ./schema { ConstructorId, Schema, TypeId }

// Numbers the values in hand: first the arguments, and then the fields of each node that has been
// split on the way here.
pub type Slot = Size

pub type Decision = equation(Size) | split(Split)
pub data Split { slot: Slot, subject: TypeId, branches: List<Branch> }
pub data Branch { constructor: ConstructorId, field_names: List<Text>, decision: Decision }

// Values that no equation matches, as a pattern for each slot.
pub data Uncovered { patterns: List<Pattern> }

// What an equation still asks of each slot.
data Row { equation: Size, patterns: List<Pattern> }

pub fn decide(schema: Schema, function: Function) -> Decision {
  decide_rows(schema, rows_of(function), function.parameters.size)
}

// Like `decide`, but begins with the given argument, whether or not the patterns look at it.
pub fn split_argument(schema: Schema, function: Function, argument: Size) -> Split {
  subject = function.parameters[argument]
  split_rows(schema, rows_of(function), function.parameters.size, argument, subject)
}

pub fn argument_names(function: Function) -> List<Text> {
  slot_names(rows_of(function), 0, function.parameters.size)
}

pub fn Split.branch(self, constructor: ConstructorId) -> read Branch {
  @branches.first_where(branch => branch.constructor == constructor) else {
    panic("a split has a branch for each constructor of its type")
  }
}

// The equations that some values lead to.
pub fn Decision.equations(self) -> List<Size> {
  match self {
    :equation(number) => [number]
    :split(split) => split.branches.flat_map(branch => branch.decision.equations())
  }
}

fn rows_of(function: Function) -> List<Row> {
  List.filled_by(function.equations.size, equation => {
    Row { equation, patterns: function.equations[equation].patterns }
  })
}

fn decide_rows(schema: Schema, rows: [Row], width: Size) -> Decision {
  first = rows.first() else fail Uncovered { patterns: wildcards(width) }
  for slot, pattern in first.patterns {
    if pattern is :node(constructor, _) {
      return :split(split_rows(schema, rows, width, slot, constructor.owner))
    }
  }

  :equation(first.equation)
}

fn split_rows(schema: Schema, rows: [Row], width: Size, slot: Slot, subject: TypeId) -> Split {
  var branches = List<Branch>()
  for constructor in subject.constructors {
    branches.push(branch_for(schema, rows, width, slot, constructor))
  }

  Split { slot, subject, branches }
}

fn branch_for(
  schema: Schema,
  rows: [Row],
  width: Size,
  slot: Slot,
  constructor: ConstructorId,
) -> Branch {
  arity = constructor.fields.size
  remaining = rows.filter_map(row => row.narrowed(slot, constructor, arity))
  decision = decide_rows(schema, remaining, width + arity) catch Uncovered(inner) {
    var patterns = copy inner.patterns
    fields = patterns.split_off(width)
    patterns[slot] = :node(constructor, fields)
    fail Uncovered { patterns }
  }

  Branch { constructor, field_names: slot_names(remaining, width, arity), decision }
}

// What's left to ask once a slot's constructor is known, or none if the row asks for another.
fn Row.narrowed(self, slot: Slot, constructor: ConstructorId, arity: Size) -> Row? {
  :node(wanted, fields) = @patterns[slot]
    else return Row { equation: @equation, patterns: @patterns + wildcards(arity) }

  if wanted != constructor { return none }
  var patterns = @patterns + fields
  patterns[slot] = :wildcard
  Row { equation: @equation, patterns }
}

fn wildcards(count: Size) -> List<Pattern> { List.filled(count, Pattern.wildcard) }

// Names each slot as the user first did, so that the translation reads like the equations.
fn slot_names(rows: [Row], first: Slot, count: Size) -> List<Text> {
  List.filled_by(count, offset => {
    for row in rows {
      if row.patterns[first + offset] is :variable(variable) { return variable.name }
    }

    "x{first + offset + 1}"
  })
}
