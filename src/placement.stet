// Finds the one fold that serves a whole recursive group, and each member's place in it.
import ./families { Position }
import ./own_types { Shared }
import ./program { FunctionId, Program }
import ./schema { FamilyId, Schema }
import ./types { Type, instances }

// `positions` are those of the shrinking argument's type. There are several if two inner types come
// to the same, as `List (Pair a T)` and `List (Pair b T)` do when `a` and `b` are both `Nat`.
pub data Place {
  family: FamilyId,
  positions: List<Position>,
  variable_count: Size,  // the group's
  instance: List<Type>,  // the group's type variable for each of the member's
}

// Whether each position is that of a type with the same constructors as this one.
pub spec fn Place.suits(self, schema: Schema, subject: Type) -> Bool {
  :applied(head, _) = subject else return true
  every position in @positions {
    schema.family(@family) is some(family) and family.has_type_at(position, head)
  }
}

// Writes one of the member's types with the group's variables.
pub fn Place.shared(self, own: Type) -> Type { own.instance(@instance) }

pub fn Place.all_shared(self, own: [Type]) -> List<Type> { instances(own, @instance) }

// Names the group's variables as the member does. Its signature doesn't have the others.
pub fn Place.variable_names(self, own: [Text]) -> List<Text> {
  var names = List<Text>.filled(@variable_count, "_")
  for at, shared in @instance {
    :variable(number) = shared else panic("a member is used at its own type")
    names[number] = own[at]
  }

  names
}

// `arguments` has each member's shrinking argument. Each call leads from one's type to that of one
// of its fields, and the calls form cycles. Such a cycle stays within one family, and passes
// through one of its declared types. That family is the latest, since its inner types are made of
// earlier ones.
pub fn places(
  program: Program,
  members: [FunctionId],
  arguments: [Size],
  shared: Shared,
) -> List<Place> {
  claim result.size == members.size and every at, place in result {
    place.family == result[0].family
      and program.functions.get(Int(members[at])) is some(function)
      and function.parameters.get(arguments[at]) is some(parameter)
      and place.suits(program.schema, parameter)
  }

  subjects = List.filled_by(members.size, at => {
    members[at].parameters[arguments[at]].instance(shared.of_members[at])
  })

  homes = subjects.map(subject => {
    :applied(head, parts) = subject else panic("a pattern looks inside a shrinking argument")
    (program.schema.home_of(head).0, parts)
  })

  (family, parts) = homes.max_by(home => Int(home.0)) else panic("a group has a member")
  held = instances(program.schema.families[family].types, parts)
  List.filled_by(members.size, at => {
    positions = positions_of(subjects[at], held)
    if positions.is_empty() { panic("a group recurs within one family") }
    Place { family, positions, variable_count: shared.count, instance: shared.of_members[at] }
  })
}

fn positions_of(subject: Type, held: [Type]) -> List<Position> {
  claim every position in result { held.get(position) == subject }

  var positions = List<Position>()
  for position, each in held {
    if each == subject { positions.push(position) }
  }

  positions
}
