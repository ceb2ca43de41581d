// What the folds and principles of some mutually defined types have in common.
import ./notation { fresh }
import ./schema { Constructor, ConstructorId, DataType, TypeId }
import ./types { Type, all_substituted }

// Says which of a family's types is meant.
pub type Position = Size

// The folds of `types` share one list of handlers, which has one for each of `kinds`, in order.
pub data Family {
  declared: List<TypeId>,
  parameters: List<Text>,
  types: List<Type>,
  kinds: List<Kind> = [],
}

// A kind of node, which is a constructor of one of a family's types.
pub data Kind {
  owner: Position,
  constructor: ConstructorId,
  alternative: Size,  // the constructor's position in its declaration
  fields: List<Type>,
  children: List<Child>,
  handler_name: Text,
}

// A field whose type is in the family. A fold gives a result for it, and induction a hypothesis.
pub data Child { field: Size, position: Position }

pub spec fn Family.has_type_at(self, position: Position, id: TypeId) -> Bool {
  @types.get(position) is some(:applied(head, _)) and head == id
}

// Whether a family has one kind for each constructor of each of its types, and no other.
pub spec fn Family.is_whole(self, all: [Constructor]) -> Bool {
  (every position: Position {
    every id: ConstructorId {
      if all.get(Int(id)) is some(constructor) and @has_type_at(position, constructor.owner) {
        any kind in @kinds { kind.owner == position and kind.constructor == id }
      }
    }
  })
    and every j, kind in @kinds {
      kind.is_of(@types, all) and every i in 0..j {
        @kinds[i].owner != kind.owner or @kinds[i].constructor != kind.constructor
      }
    }
}

// Whether a kind has its constructor's fields, and its children are those that have these types.
pub spec fn Kind.is_of(self, members: [Type], all: [Constructor]) -> Bool {
  constructor = all.get(Int(@constructor)) else return false
  some(:applied(head, arguments)) = members.get(@owner) else return false
  head == constructor.owner
    and @fields == all_substituted(constructor.fields, arguments)
    and (every at, field in @fields {
      (any child in @children { child.field == at }) == members.has(field)
    })
    and every child in @children {
      @fields.get(child.field) is some(field) and members.get(child.position) == field
    }
}

pub fn Family.new(declared: [TypeId], all: [DataType], constructors: [Constructor]) -> Family {
  claim result.declared == declared and result.is_whole(constructors)

  parameters = all[Int(declared[0])].parameters
  own = Frozen.of(types.variables(0, parameters.size))
  var family = Family { declared, parameters, types: declared.map(id => Type.applied(id, own)) }
  var taken = Set.of(parameters)
  for owner, id in declared {
    for alternative, constructor in all[Int(id)].constructors {
      Constructor { name, fields, .. } = constructors[Int(constructor)]
      handler_name = fresh("on_{name}", each => taken.has(each))
      taken.add(handler_name)
      children = children_among(fields, family.types)
      family.kinds.push(Kind { owner, constructor, alternative, fields, children, handler_name })
    }
  }

  family
}

fn children_among(fields: [Type], members: [Type]) -> List<Child> {
  var children = List<Child>()
  for field, held in fields {
    if members.find(held) is some(position) { children.push(Child { field, position }) }
  }

  children
}
