// The trees that examples evaluate to.
import ./numerals { Naturals, Numeral, naturals_of }
import ./schema { ConstructorId, Schema }

pub type Value = numeral(Numeral) | node(ConstructorId, Frozen<List<Value>>)

pub fn Value.constructor(self) -> ConstructorId {
  match self {
    :numeral(numeral) => numeral.constructor()
    :node(constructor, _) => constructor
  }
}

pub fn Value.fields(self) -> List<Value> {
  match self {
    :numeral(numeral) => if numeral.predecessor() is some(smaller) {
      [:numeral(smaller)]
    } else {
      []
    }
    :node(_, fields) => fields.value
  }
}

type Piece = value(Value, is_field: Bool) | closing

// Writes a value in the input's notation. It keeps a stack of its own, since a computed value can
// be far deeper than the call stack.
pub fn Value.written(self, schema: Schema) -> Text {
  naturals = naturals_of(schema)
  var text = "", pieces: List<Piece> = [:value(self, false)]
  while pieces.pop() is some(piece) {
    :value(value, is_field) = piece else {
      text.push(')')
      continue
    }

    if is_field { text.push(' ') }
    if naturals is some(nat) and value.constructor().owner == nat.zero.owner {
      text.add("{value.count(nat)}")
      continue
    }

    fields = value.fields()
    if is_field and not fields.is_empty() {
      text.push('(')
      pieces.push(:closing)
    }

    text.add(value.constructor().name)
    for field in reverse fields { pieces.push(:value(field, true)) }
  }

  text
}

fn Value.count(self, naturals: Naturals) -> i128 {
  var total: i128 = 0, rest = self
  loop {
    if rest is :numeral(numeral) { return total + numeral.count }
    if rest.constructor() == naturals.zero { return total }
    total += 1
    rest = rest.fields()[0]
  }
}
