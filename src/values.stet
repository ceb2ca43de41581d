// The trees that examples evaluate to.
import ./numerals { Naturals, Numeral }
import ./schema { ConstructorId, Schema }

// A `Nat` is always a `number`, so it's never counted from zero. It can outgrow any that's written.
pub type Value = number(count: i128, Naturals) | node(ConstructorId, Frozen<List<Value>>)

pub fn number(numeral: Numeral) -> Value { :number(numeral.count, numeral.naturals) }

// `naturals` are those of the program, if it has them.
pub fn build(naturals: Naturals?, constructor: ConstructorId, take fields: List<Value>) -> Value {
  if naturals is some(nat) and constructor == nat.zero { return :number(0, nat) }
  if fields is [:number(count, nat)] and constructor == nat.successor {
    return :number(count + 1, nat)
  }

  :node(constructor, Frozen.of(fields))
}

pub fn Value.constructor(self) -> ConstructorId {
  match self {
    :number(count, nat) => if count == 0 { nat.zero } else { nat.successor }
    :node(constructor, _) => constructor
  }
}

pub fn Value.fields(self) -> List<Value> {
  match self {
    :number(count, nat) => if count == 0 { [] } else { [:number(count - 1, nat)] }
    :node(_, fields) => fields.value
  }
}

type Piece = value(Value, is_field: Bool) | closing

// Writes a value in the input's notation. It keeps a stack of its own, since a computed value can
// be far deeper than the call stack.
pub fn Value.written(self, schema: Schema) -> Text {
  var text = "", pieces: List<Piece> = [:value(self, false)]
  while pieces.pop() is some(piece) {
    :value(value, is_field) = piece else {
      text.push(')')
      continue
    }

    if is_field { text.push(' ') }
    if value is :number(count, _) {
      text.add("{count}")
      continue
    }

    fields = value.fields()
    if is_field and not fields.is_empty() {
      text.push('(')
      pieces.push(:closing)
    }

    text.add(value.constructor().name)
    for field in reverse fields { pieces.push(:value(field, true)) }
  }

  text
}
