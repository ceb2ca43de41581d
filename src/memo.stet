// Keeps the values of a right side's names while it's evaluated, so that each is worked out once.
import ./values { Value }

// The number of an evaluator's steps that were waiting when a right side began. Its own steps all
// go on top of those, so it's finished once another begins with no higher a base. No step has to
// mark its end, and a tail call takes no room.
pub type Base = Size

data Side { base: Base, values: Map<Size, Value> = Map() }

// Has only the right sides in which a name's value has been found, from the outermost.
pub type Memo { sides: List<Side> = [] }

pub fn Memo.new() -> Memo { Memo {} }

pub fn Memo.begin(edit self, base: Base) { @forget_from(base) }

pub fn Memo.get(edit self, base: Base, number: Size) -> Value? {
  @forget_from(base + 1)
  side = try @sides.last()
  if side.base == base { side.values.get(number) } else { none }
}

pub fn Memo.put(edit self, base: Base, number: Size, take value: Value) {
  @forget_from(base + 1)
  if @sides.last()?.base != base { @sides.push(Side { base }) }
  @sides[@sides.size - 1].values[number] = value
}

fn Memo.forget_from(edit self, base: Base) {
  while @sides.last() is some(side) and side.base >= base { @sides.pop() }
}
