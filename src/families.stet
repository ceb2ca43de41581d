// What the folds and principles of some mutually defined types have in common.
import ./notation { fresh }
import ./schema { Constructor, ConstructorId, DataType, TypeId }
import ./source { Offset, problem }
import ./types { Type, all_substituted, instances, substituted }

// A few short declarations can have exponentially many inner types, or exponentially long ones.
const max_inner_types = 100
const max_inner_names = 1000

// Says which of a family's types is meant.
pub type Position = Size

// The folds of `types` share one list of handlers, which has one for each of `kinds`, in order.
// The declared types come first. The others are inner types, such as `List (Rose a)`, by way of
// which the declared ones hold themselves.
pub data Family {
  declared: List<TypeId>,
  parameters: List<Text>,
  types: List<Type>,
  kinds: List<Kind> = [],
}

// A kind of node, which is a constructor of one of a family's types.
pub data Kind {
  owner: Position,
  constructor: ConstructorId,
  alternative: Size,   // the constructor's position in its declaration
  fields: List<Type>,  // with its type's arguments put in
  children: List<Child>,
  handler_name: Text,
}

// A field whose type is in the family. A fold gives a result for it, and induction a hypothesis.
pub data Child { field: Size, position: Position }

pub spec fn Family.has_type_at(self, position: Position, id: TypeId) -> Bool {
  @types.get(position) is some(:applied(head, _)) and head == id
}

// Whether a family has one kind for each constructor of each of its types, and no other.
pub spec fn Family.is_whole(self, all: [Constructor]) -> Bool {
  (every position: Position {
    every id: ConstructorId {
      if all.get(Int(id)) is some(constructor) and @has_type_at(position, constructor.owner) {
        any kind in @kinds { kind.owner == position and kind.constructor == id }
      }
    }
  })
    and (every held in @types { holds_any(held, @declared) })
    and every j, kind in @kinds {
      kind.is_of(@types, all) and kind.has_each_child(@declared) and every i in 0..j {
        @kinds[i].owner != kind.owner or @kinds[i].constructor != kind.constructor
      }
    }
}

// Whether a type is one of these, or holds one.
pub spec fn holds_any(held: Type, declared: [TypeId]) -> Bool {
  :applied(id, parts) = held else return false
  declared.has(id) or any part in parts { holds_any(part, declared) }
}

// Whether a kind's children are just the fields that lead back to the declared types.
pub spec fn Kind.has_each_child(self, declared: [TypeId]) -> Bool {
  every at, field in @fields {
    (any child in @children { child.field == at }) == holds_any(field, declared)
  }
}

// Whether a kind has its constructor's fields, and each child has the type at its position.
pub spec fn Kind.is_of(self, members: [Type], all: [Constructor]) -> Bool {
  constructor = all.get(Int(@constructor)) else return false
  some(:applied(head, arguments)) = members.get(@owner) else return false
  head == constructor.owner
    and @fields == all_substituted(constructor.fields, arguments)
    and every child in @children {
      @fields.get(child.field) is some(field) and members.get(child.position) == field
    }
}

// `at` is where to report a family that's over a limit.
pub fn Family.new(
  declared: [TypeId],
  all: [DataType],
  constructors: [Constructor],
  at: Offset,
) -> Family {
  claim if succeeds {
    result.declared == declared and result.is_whole(constructors)
  }

  parameters = all[Int(declared[0])].parameters
  own = Frozen.of(types.variables(0, parameters.size))
  var found = Members { declared, types: declared.map(id => Type.applied(id, own)), at }
  var kinds = List<Kind>(), taken = Set.of(parameters), owner: Position = 0
  while owner < found.types.size {
    :applied(id, arguments) = copy found.types[owner] else panic("a variable holds no type")
    leads_back = arguments.map(each => holds(declared, each, List.filled(parameters.size, false)))
    for alternative, constructor in all[Int(id)].constructors {
      Constructor { name, fields: written, .. } = constructors[Int(constructor)]
      fields = instances(written, arguments)
      children = found.add_children(fields, written.map(each => holds(declared, each, leads_back)))
      handler_name = fresh("on_{name}", each => taken.has(each))
      taken.add(handler_name)
      kinds.push(Kind { owner, constructor, alternative, fields, children, handler_name })
    }

    owner += 1
  }

  Family { declared, parameters, types: found.types, kinds }
}

// Whether a type holds a declared one, given which of its variables do. That's quicker than looking
// through the type with its arguments put in.
fn holds(declared: [TypeId], written: Type, variables: [Bool]) -> Bool {
  match written {
    :variable(number) => variables[number]
    :applied(id, parts) => declared.has(id) or parts.any(part => holds(declared, part, variables))
  }
}

// The types of a family that have been met so far.
type Members { declared: [TypeId], types: List<Type>, at: Offset }

fn Members.add_children(edit self, fields: [Type], is_child: [Bool]) -> List<Child> {
  var children = List<Child>()
  for field, held in fields {
    if is_child[field] { children.push(Child { field, position: @position_of(held) }) }
  }

  children
}

fn Members.position_of(edit self, held: Type) -> Position {
  if @types.find(held) is some(position) { return position }
  if @types.size - @declared.size == max_inner_types {
    fail problem(@at, "this type's family has over {max_inner_types} inner types")
  }

  if names_in(held) > max_inner_names {
    limit = "over {max_inner_names.with_commas()} names long"
    fail problem(@at, "this type's family has an inner type that's {limit}")
  }

  @types.push(held)
  @types.size - 1
}

// Stops counting once it's over the limit.
fn names_in(held: Type) -> Size {
  :applied(_, parts) = held else return 1
  var count: Size = 1
  for part in parts {
    if count <= max_inner_names { count += names_in(part) }
  }

  count
}
