// A number is short for a tree of the user's type `Nat`, as 2 is for `Succ (Succ Zero)`.
import ./schema { ConstructorId, Schema }
import ./types
import ./typing { are_naturals }

pub type Count = Int where it >= 0
pub data Naturals { zero: ConstructorId, successor: ConstructorId }

// Stands for its tree without building it, so a large one takes no more room than a small one.
pub data Numeral { count: Count, naturals: Naturals }

// Finds the constructors of `Nat`, if there's such a type and it has the shape of the naturals.
pub fn naturals_of(schema: Schema) -> Naturals? {
  claim if result is some(naturals) {
    schema.constructors.get(Int(naturals.zero)) is some(zero)
      and are_naturals(schema, naturals, zero.owner)
  }

  nat = try schema.find_type("Nat")
  if nat.constructors.size != 2 { return none }
  zero = try nat.constructors.first_where(id => id.fields.is_empty())
  successor = try nat.constructors.first_where(id => id.fields == [types.plain(nat)])
  Naturals { zero, successor }
}

pub fn Numeral.constructor(self) -> ConstructorId {
  claim result == if @predecessor() is none { @naturals.zero } else { @naturals.successor }

  if @count == 0 { @naturals.zero } else { @naturals.successor }
}

// The claims about values use this too, so it needs claims of its own.
pub fn Numeral.predecessor(self) -> Numeral? {
  claim (result is none) == (@count == 0)
  claim if result is some(smaller) {
    smaller.count + 1 == @count and smaller.naturals == @naturals
  }

  if @count == 0 { none } else { Numeral { count: @count - 1, naturals: @naturals } }
}
