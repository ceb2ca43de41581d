// Finds the one fold that serves a whole recursive group, and each member's place in it.
import ./families { Position }
import ./own_types { Shared }
import ./program { FunctionId, Program }
import ./schema { FamilyId }
import ./types { Type, instances }

pub data Place {
  family: FamilyId,
  position: Position,    // that of the shrinking argument's type
  variable_count: Size,  // the group's
  instance: List<Type>,  // the group's type variable for each of the member's
}

// Writes one of the member's types with the group's variables.
pub fn Place.shared(self, own: Type) -> Type { own.instance(@instance) }

pub fn Place.all_shared(self, own: [Type]) -> List<Type> { instances(own, @instance) }

// Names the group's variables as the member does. Its signature doesn't have the others.
pub fn Place.variable_names(self, own: [Text]) -> List<Text> {
  var names = List<Text>.filled(@variable_count, "_")
  for at, shared in @instance {
    :variable(number) = shared else panic("a member is used at its own type")
    names[number] = own[at]
  }

  names
}

// `arguments` has each member's shrinking argument.
pub fn places(
  program: Program,
  members: [FunctionId],
  arguments: [Size],
  shared: Shared,
) -> List<Place> {
  List.filled_by(members.size, at => {
    :applied(head, _) =
      members[at].parameters[arguments[at]] else panic("a pattern looks inside it")
    (family, position) = program.schema.home_of(head)
    Place { family, position, variable_count: shared.count, instance: shared.of_members[at] }
  })
}
