// What the folds and principles of some mutually defined types have in common.
import ./notation { fresh }
import ./schema { Constructor, ConstructorId, DataType, TypeId, lists_constructors }
import ./source { Offset, problem }
import ./types { Type, all_substituted, instances, substituted }

// A few short declarations can have exponentially many inner types, or exponentially long ones.
const max_inner_types = 100
const max_inner_names = 1000

// Says which of a family's types is meant.
pub type Position = Size

// The folds of `types` share one list of handlers, which has one for each of `kinds`, in order.
// The declared types come first. The others are inner types, such as `List (Rose a)`, by way of
// which the declared ones hold themselves.
pub data Family {
  declared: List<TypeId>,
  parameters: List<Text>,
  types: List<Type>,
  kinds: List<Kind> = [],
}

// A kind of node, which is a constructor of one of a family's types.
pub data Kind {
  owner: Position,
  constructor: ConstructorId,
  alternative: Size,   // the constructor's position in its declaration
  fields: List<Type>,  // with its type's arguments put in
  children: List<Child>,
  handler_name: Text,
}

// A field whose type is in the family. A fold gives a result for it, and induction a hypothesis.
pub data Child { field: Size, position: Position }

pub spec fn Family.has_type_at(self, position: Position, id: TypeId) -> Bool {
  @types.get(position) is some(:applied(head, _)) and head == id
}

// Whether a family has one kind for each constructor of each of its types, and no other.
pub spec fn Family.is_whole(self, all: [Constructor]) -> Bool {
  @has_kinds_below(@types.size, all)
    and (every position, id in @declared { @has_type_at(position, id) })
    and every held in @types { holds_any(held, @declared) }
}

spec fn Family.has_kinds_below(self, end: Int, all: [Constructor]) -> Bool {
  (every position: Position {
    every id: ConstructorId {
      if position < end
          and all.get(Int(id)) is some(constructor)
          and @has_type_at(position, constructor.owner) {
        any kind in @kinds { kind.owner == position and kind.constructor == id }
      }
    }
  })
    and every j, kind in @kinds {
      kind.owner < end
        and kind.is_of(@types, all)
        and kind.has_each_child(@declared)
        and every i in 0..j {
          @kinds[i].owner != kind.owner or @kinds[i].constructor != kind.constructor
        }
    }
}

// Whether a family has only had types added, each of which holds a declared one.
spec fn Family.extends(self, before: Family) -> Bool {
  @declared == before.declared
    and before.types.is_prefix_of(@types)
    and every position in before.types.size..@types.size { holds_any(@types[position], @declared) }
}

// Whether a type is one of these, or holds one.
pub spec fn holds_any(held: Type, declared: [TypeId]) -> Bool {
  :applied(id, parts) = held else return false
  declared.has(id) or any part in parts { holds_any(part, declared) }
}

// Whether a kind's children are just the fields that lead back to the declared types.
pub spec fn Kind.has_each_child(self, declared: [TypeId]) -> Bool {
  every at, field in @fields {
    (any child in @children { child.field == at }) == holds_any(field, declared)
  }
}

// Whether a kind has its constructor's fields, and each child has the type at its position.
pub spec fn Kind.is_of(self, members: [Type], all: [Constructor]) -> Bool {
  constructor = all.get(Int(@constructor)) else return false
  some(:applied(head, arguments)) = members.get(@owner) else return false
  head == constructor.owner
    and @fields == all_substituted(constructor.fields, arguments)
    and (every instance: [Type] {
      all_substituted(@fields, instance)
        == all_substituted(constructor.fields, all_substituted(arguments, instance))
    })
    and every child in @children {
      @fields.get(child.field) is some(field) and members.get(child.position) == field
    }
}

// `at` is where to report a family that's over a limit.
pub fn Family.new(
  declared: [TypeId],
  all: [DataType],
  constructors: [Constructor],
  at: Offset,
) -> Family {
  proved require lists_constructors(all, constructors)
  claim if succeeds {
    result.declared == declared and result.is_whole(constructors)
  }

  parameters = all[Int(declared[0])].parameters
  own = Frozen.of(types.variables(0, parameters.size))
  var family = Family { declared, parameters, types: declared.map(id => Type.applied(id, own)) }
  var taken = Set.of(parameters), owner: Position = 0
  while owner < family.types.size {
    // The types from `owner` on have been met, but their fields haven't been read yet.
    invariant family.has_kinds_below(owner, constructors)

    kinds = family.kinds_of(owner, all, constructors, edit taken, at)
    family.kinds.append(kinds)
    owner += 1
  }

  family
}

// Makes the kinds of one of a family's types, and adds the inner types that they're first to hold.
// `taken` has the names that a handler can't have.
fn Family.kinds_of(
  edit self,
  owner: Position,
  all: [DataType],
  constructors: [Constructor],
  edit taken: Set<Text>,
  at: Offset,
) -> List<Kind> {
  proved require lists_constructors(all, constructors) and owner < @types.size
  claim if succeeds { @extends(old self) and @kinds == old @kinds }
  claim if succeeds {
    @types[owner] is :applied(id, _)
      and all.get(Int(id)) is some(declared)
      and result.size == declared.constructors.size
      and every number, kind in result {
        kind.owner == owner
          and kind.constructor == declared.constructors[number]
          and kind.is_of(@types, constructors)
          and kind.has_each_child(@declared)
      }
  }

  :applied(id, arguments) = copy @types[owner] else panic("a variable holds no type")
  neither = List.filled(@parameters.size, false)
  leads_back = arguments.map(each => holds(@declared, each, neither))
  var kinds = List<Kind>()
  for alternative, constructor in all[Int(id)].constructors {
    Constructor { name, fields: written, .. } = constructors[Int(constructor)]
    fields = instances(written, arguments)
    children = @children_among(fields, written.map(each => holds(@declared, each, leads_back)), at)
    handler_name = fresh("on_{name}", each => taken.has(each))
    taken.add(handler_name)
    kinds.push(Kind { owner, constructor, alternative, fields, children, handler_name })
  }

  kinds
}

// Whether a type holds a declared one, given which of its variables do. That's quicker than looking
// through the type with its arguments put in.
fn holds(declared: [TypeId], written: Type, variables: [Bool]) -> Bool {
  claim if not variables.has(true) { result == holds_any(written, declared) }
  claim every arguments: [Type] {
    if arguments.size == variables.size
        and (every at, each in arguments { holds_any(each, declared) == variables[at] }) {
      result == holds_any(substituted(written, arguments), declared)
    }
  }

  match written {
    :variable(number) => variables[number]
    :applied(id, parts) => declared.has(id) or parts.any(part => holds(declared, part, variables))
  }
}

fn Family.children_among(edit self, fields: [Type], is_child: [Bool], at: Offset) -> List<Child> {
  proved require is_child.size == fields.size
  proved require every field, held in fields { is_child[field] == holds_any(held, @declared) }
  claim if succeeds { @extends(old self) and @kinds == old @kinds }
  claim if succeeds {
    (every field in 0..fields.size {
      (any child in result { child.field == field }) == is_child[field]
    })
      and every child in result {
        fields.get(child.field) is some(held) and @types.get(child.position) == held
      }
  }

  var children = List<Child>()
  for field, held in fields {
    if is_child[field] {
      children.push(Child { field, position: @position_of(held, at) })
    }
  }

  children
}

fn Family.position_of(edit self, held: Type, at: Offset) -> Position {
  if @types.find(held) is some(position) { return position }
  if @types.size - @declared.size == max_inner_types {
    fail problem(at, "this type's family has over {max_inner_types} inner types")
  }

  if names_in(held) > max_inner_names {
    limit = "over {max_inner_names.with_commas()} names long"
    fail problem(at, "this type's family has an inner type that's {limit}")
  }

  @types.push(held)
  @types.size - 1
}

// Stops counting once it's over the limit.
fn names_in(held: Type) -> Size {
  :applied(_, parts) = held else return 1
  var count: Size = 1
  for part in parts {
    if count <= max_inner_names { count += names_in(part) }
  }

  count
}
