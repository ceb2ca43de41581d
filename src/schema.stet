// The data types of a program, grouped into families of mutually defined types.
import graph
import ./source { problem }
import ./syntax { DataDeclaration, Name }

pub type TypeId = index of Schema.types
pub type ConstructorId = index of Schema.constructors

pub data DataType { name: Text, constructors: List<ConstructorId> = [] }
pub data Constructor { name: Text, owner: TypeId, fields: List<TypeId> }

// Types that all contain each other. Their folds share one list of handlers, which has a handler
// for each of `constructors`, in that order.
pub data Family { types: List<TypeId>, constructors: List<ConstructorId> }

pub type Schema {
  pub readonly types: List<DataType> = [],
  pub readonly constructors: List<Constructor> = [],
  pub readonly families: List<Family> = [],  // Each comes after those that it uses.
  family_positions: Map<TypeId, Size> = Map(),
  type_ids: Map<Text, TypeId> = Map(),
  constructor_ids: Map<Text, ConstructorId> = Map(),
}

pub fn Schema.new(declarations: [DataDeclaration]) -> Schema {
  var schema = Schema {}
  for declaration in declarations { schema.add_type(declaration.name) }
  for declaration in declarations { schema.add_constructors(declaration) }
  schema.find_families()
  schema
}

fn Schema.add_type(edit self, name: Name) {
  if @type_ids.has(name.text) {
    fail problem(name.at, "there's already a type `{name.text}`")
  }

  @type_ids[name.text] = TypeId(@types.size)
  @types.push(DataType { name: name.text })
}

fn Schema.add_constructors(edit self, declaration: DataDeclaration) {
  owner = @type_named(declaration.name)
  for alternative in declaration.alternatives {
    name = alternative.name
    if @constructor_ids.has(name.text) {
      fail problem(name.at, "there's already a constructor `{name.text}`")
    }

    id = ConstructorId(@constructors.size)
    fields = alternative.fields.map(field => @type_named(field))
    @constructors.push(Constructor { name: name.text, owner, fields })
    @constructor_ids[name.text] = id
    @types[owner].constructors.push(id)
  }
}

fn Schema.find_families(edit self) {
  contains = @constructors.flat_map(each => each.fields.map(field => (each.owner, field)))
  for component in graph.strongly_connected_components(@type_ids.values(), contains) {
    types = component.sorted()
    constructors = types.flat_map(id => copy @types[id].constructors)
    for id in types { @family_positions[id] = @families.size }
    @families.push(Family { types, constructors })
  }
}

pub fn Schema.has_name(self, name: Str) -> Bool {
  @type_ids.has(name) or @constructor_ids.has(name)
}

pub fn Schema.find_constructor(self, name: Str) -> ConstructorId? { @constructor_ids.get(name) }

pub fn Schema.find_type(self, name: Str) -> TypeId? { @type_ids.get(name) }

pub fn Schema.type_named(self, name: Name) -> TypeId {
  @find_type(name.text) else fail problem(name.at, "there's no type `{name.text}`")
}

pub fn Schema.family_of(self, id: TypeId) -> read Family {
  @families[@family_positions.get(id) else panic("every type is in a family")]
}

pub fn Schema.position_in_family(self, id: TypeId) -> Size {
  @family_of(id).types.find(id) else panic("a type is in its own family")
}

// The positions of the fields that hold a node's children, which are those of its own family.
// A fold gives a result for each of these, and induction gives a hypothesis.
pub fn Schema.children(self, constructor: ConstructorId) -> List<Size> {
  var positions = List<Size>()
  for position, field in constructor.fields {
    if @family_of(constructor.owner).types.has(field) { positions.push(position) }
  }

  positions
}
