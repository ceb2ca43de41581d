// The data types of a program, grouped into families of mutually defined types.
import ./components { Components, Edge }
import ./source { problem }
import ./syntax { DataDeclaration, Name }

pub type TypeId = index of Schema.types
pub type ConstructorId = index of Schema.constructors

pub data DataType { name: Text, constructors: List<ConstructorId> = [] }
pub data Constructor { name: Text, owner: TypeId, fields: List<TypeId> }

// Types that all contain each other. Their folds share one list of handlers, which has a handler
// for each of `constructors`, in that order.
pub data Family { types: List<TypeId> = [], constructors: List<ConstructorId> = [] }

pub type Schema {
  pub readonly types: List<DataType> = [],
  pub readonly constructors: List<Constructor> = [],
  pub readonly families: List<Family> = [],  // Each comes after those that it uses.
  family_positions: List<Size> = [],
  type_ids: Map<Text, TypeId> = Map(),
  constructor_ids: Map<Text, ConstructorId> = Map(),
}
  claim lists_constructors(@types, @constructors)
  claim lists_families(@families, @family_positions, @constructors)

// Whether each type lists its own constructors, and no others.
spec fn lists_constructors(types: [DataType], constructors: [Constructor]) -> Bool {
  opaque
  (every at, each in constructors {
    Int(each.owner) < types.size and any id in types[Int(each.owner)].constructors { Int(id) == at }
  })
    and every at, each in types {
      are_distinct(each.constructors) and every id in each.constructors {
        Int(id) < constructors.size and Int(constructors[Int(id)].owner) == at
      }
    }
}

spec fn lists_families(families: [Family], positions: [Size], constructors: [Constructor]) -> Bool {
  opaque
  (every node, at in positions {
    at < families.size and any id in families[at].types { Int(id) == node }
  })
    and every at, family in families {
      (every id in family.types { positions.get(Int(id)) == at }) and family.is_whole(constructors)
    }
}

// Whether a family lists each constructor of its types once, and no others.
pub spec fn Family.is_whole(self, all: [Constructor]) -> Bool {
  (every id: ConstructorId {
    @constructors.has(id) == (Int(id) < all.size and @types.has(all[Int(id)].owner))
  }) and are_distinct(@constructors)
}

spec fn are_distinct(ids: [ConstructorId]) -> Bool {
  every j in 0..ids.size {
    every i in 0..j { ids[i] != ids[j] }
  }
}

// Whether no type has a field from a later family. Types that contain each other then share one, so
// a fold or a principle leaves out none of a node's children.
spec fn Schema.has_families_in_order(self) -> Bool {
  every constructor in @constructors {
    every field in constructor.fields {
      @family_positions.get(Int(field)) is some(inner)
        and @family_positions.get(Int(constructor.owner)) is some(outer)
        and inner <= outer
    }
  }
}

pub fn Schema.new(declarations: [DataDeclaration]) -> Schema {
  claim if succeeds { result.has_families_in_order() }
  claim if succeeds {
    every id: TypeId {
      (result.family(id) is not none) == (Int(id) < result.types.size)
    }
  }

  var schema = Schema {}
  for declaration in declarations { schema.add_type(declaration.name) }
  for declaration in declarations { schema.add_constructors(declaration) }
  schema.find_families()
  schema
}

fn Schema.add_type(edit self, name: Name) {
  if name.text is "Type" | "Prop" {
    fail problem(name.at, "a type can't be named `{name.text}`, since that's a sort in the output")
  }

  if @type_ids.has(name.text) {
    fail problem(name.at, "there's already a type `{name.text}`")
  }

  @type_ids[name.text] = TypeId(@types.size)
  @types.push(DataType { name: name.text })
}

fn Schema.add_constructors(edit self, declaration: DataDeclaration) {
  proved require @families.is_empty()
  claim @families.is_empty()

  owner = @type_named(declaration.name)
  for alternative in declaration.alternatives {
    name = alternative.name
    if @constructor_ids.has(name.text) {
      fail problem(name.at, "there's already a constructor `{name.text}`")
    }

    id = ConstructorId(@constructors.size)
    fields = alternative.fields.map(field => @type_named(field))
    @constructors.push(Constructor { name: name.text, owner, fields })
    @constructor_ids[name.text] = id
    @types[owner].constructors.push(id)
  }
}

fn Schema.find_families(edit self) {
  claim every id: TypeId { (@family(id) is not none) == (Int(id) < @types.size) }
  claim @has_families_in_order()

  contains = @constructors.flat_map(each => {
    each.fields.map(field => Edge { from: Size(each.owner), to: Size(field) })
  })

  found = Components(@types.size, contains)
  var families = List<Family>()
  for members in found.members { families.push(@family_with(members)) }
  @families = families
  @family_positions = found.positions
}

fn Schema.family_with(self, members: [Size]) -> Family {
  proved require every j in 0..members.size {
    every i in 0..j { members[i] < members[j] }
  }

  claim result.types.size == members.size
    and every at, id in result.types { Int(id) == members[at] }
  claim result.is_whole(@constructors)

  var family = Family {}
  for member in members {
    id = TypeId(member)
    family.types.push(id)
    family.constructors.extend(@types[id].constructors)
  }

  family
}

pub fn Schema.has_name(self, name: Str) -> Bool {
  @type_ids.has(name) or @constructor_ids.has(name)
}

pub fn Schema.find_constructor(self, name: Str) -> ConstructorId? { @constructor_ids.get(name) }

pub fn Schema.find_type(self, name: Str) -> TypeId? { @type_ids.get(name) }

pub fn Schema.type_named(self, name: Name) -> TypeId {
  @find_type(name.text) else fail problem(name.at, "there's no type `{name.text}`")
}

pub fn Schema.family_of(self, id: TypeId) -> read Family {
  claim @family(id) == result

  @families[@family_positions[Int(id)]]
}

pub spec fn Schema.family(self, id: TypeId) -> Family? {
  claim if result is some(family) { family.types.has(id) and family.is_whole(@constructors) }

  @families.get(try @family_positions.get(Int(id)))
}

// A type has the same family as each of the others in it.
pub proof fn families_are_shared(schema: Schema, id: TypeId, other: TypeId) {
  claim if schema.family(id) is some(family) and family.types.has(other) {
    schema.family(other) == family
  }
}

pub fn Schema.position_in_family(self, id: TypeId) -> Size {
  @family_of(id).types.find(id) else panic("a type is in its own family")
}

// The positions of the fields that hold a node's children, which are those of its own family.
// A fold gives a result for each of these, and induction gives a hypothesis.
pub fn Schema.children(self, constructor: ConstructorId) -> List<Size> {
  claim result == @child_positions(constructor)

  var positions = List<Size>()
  for position, field in constructor.fields {
    if @family_of(constructor.owner).types.has(field) { positions.push(position) }
  }

  positions
}

// Whether a constructor has a field at this position, whose type is in its own type's family.
pub spec fn Schema.is_child(self, id: ConstructorId, position: Int) -> Bool {
  constructor = @constructors.get(Int(id)) else return false
  field = constructor.fields.get(position) else return false
  @family(constructor.owner) is some(family) and family.types.has(field)
}

pub spec fn Schema.child_positions(self, id: ConstructorId) -> [Int] {
  constructor = @constructors.get(Int(id)) else return []
  range_list(0, constructor.fields.size).filter(position => @is_child(id, position))
}
