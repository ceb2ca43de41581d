// The data types of a program, grouped into families of mutually defined types.
import ./components { Components, Edge }
import ./families { Family, Position }
import ./notation
import ./source { check_arity, problem }
import ./syntax { DataDeclaration, Name, TypePhrase }
import ./types { Type }

pub type TypeId = index of Schema.types
pub type ConstructorId = index of Schema.constructors
pub type FamilyId = index of Schema.families

pub data DataType {
  name: Text,
  parameters: List<Text> = [],
  constructors: List<ConstructorId> = [],
}

pub data Constructor { name: Text, owner: TypeId, fields: List<Type> }

pub type Schema {
  pub readonly types: List<DataType> = [],
  pub readonly constructors: List<Constructor> = [],
  pub readonly families: List<Family> = [],  // Each comes after those that it uses.
  family_positions: List<Size> = [],
  type_ids: Map<Text, TypeId> = Map(),
  constructor_ids: Map<Text, ConstructorId> = Map(),
}
  claim lists_constructors(@types, @constructors)
  claim lists_families(@families, @family_positions, @constructors)

// Whether each type lists its own constructors, and no others.
pub spec fn lists_constructors(types: [DataType], constructors: [Constructor]) -> Bool {
  opaque
  (every at, each in constructors {
    Int(each.owner) < types.size and any id in types[Int(each.owner)].constructors { Int(id) == at }
  })
    and every at, each in types {
      are_distinct(each.constructors) and every id in each.constructors {
        Int(id) < constructors.size and Int(constructors[Int(id)].owner) == at
      }
    }
}

spec fn lists_families(families: [Family], positions: [Size], constructors: [Constructor]) -> Bool {
  opaque
  (every node, at in positions {
    at < families.size and any id in families[at].declared { Int(id) == node }
  })
    and every at, family in families {
      (every id in family.declared { positions.get(Int(id)) == at })
        and family.is_whole(constructors)
    }
}

spec fn are_distinct(ids: [ConstructorId]) -> Bool {
  every j in 0..ids.size {
    every i in 0..j { ids[i] != ids[j] }
  }
}

// Whether no type has a field from a later family. Types that contain each other then share one, so
// a fold or a principle leaves out none of a node's children.
spec fn Schema.has_families_in_order(self) -> Bool {
  every constructor in @constructors {
    every field in constructor.fields {
      every id: TypeId {
        if field.mentions(id) {
          @family_positions.get(Int(id)) is some(inner)
            and @family_positions.get(Int(constructor.owner)) is some(outer)
            and inner <= outer
        }
      }
    }
  }
}

pub fn Schema.new(declarations: [DataDeclaration]) -> Schema {
  claim if succeeds { result.has_families_in_order() }
  claim if succeeds { result.family_positions.size == result.types.size }

  var schema = Schema {}
  for declaration in declarations { schema.add_type(declaration) }
  for declaration in declarations { schema.add_constructors(declaration) }
  schema.find_families(declarations)
  schema
}

fn Schema.add_type(edit self, declaration: DataDeclaration) {
  name = declaration.name
  if name.text is "Type" | "Prop" {
    fail problem(name.at, "a type can't be named `{name.text}`, since that's a sort in the output")
  }

  if @type_ids.has(name.text) {
    fail problem(name.at, "there's already a type `{name.text}`")
  }

  @type_ids[name.text] = TypeId(@types.size)
  @types.push(DataType { name: name.text, parameters: parameters_of(declaration).keys() })
}

fn parameters_of(declaration: DataDeclaration) -> Map<Text, Size> {
  var numbers = Map<Text, Size>()
  for number, name in declaration.parameters {
    if numbers.has(name.text) {
      fail problem(name.at, "there's already a parameter `{name.text}`")
    }

    numbers[name.text] = number
  }

  numbers
}

fn Schema.add_constructors(edit self, declaration: DataDeclaration) {
  proved require @families.is_empty()
  claim @families.is_empty()

  owner = @type_named(declaration.name)
  parameters = parameters_of(declaration)
  for alternative in declaration.alternatives {
    name = alternative.name
    if @constructor_ids.has(name.text) {
      fail problem(name.at, "there's already a constructor `{name.text}`")
    }

    id = ConstructorId(@constructors.size)
    fields = alternative.fields.map(field => @type_of(field, parameters))
    @constructors.push(Constructor { name: name.text, owner, fields })
    @constructor_ids[name.text] = id
    @types[owner].constructors.push(id)
  }
}

fn Schema.find_families(edit self, declarations: [DataDeclaration]) {
  claim if succeeds { @family_positions.size == @types.size }
  claim if succeeds { @has_families_in_order() }

  found = Components(@types.size, mentions_in(@constructors))
  var families = List<Family>()
  for at, members in found.members {
    invariant families.size == at and every done, family in families {
      family.declared.size == found.members[done].size
        and family.is_whole(@constructors)
        and every position, id in family.declared { Int(id) == found.members[done][position] }
    }

    check_parameters(declarations, members)
    declared = members.map(member => TypeId(member))
    families.push(Family(declared, @types, @constructors, declarations[members[0]].name.at))
  }

  @families = families
  @family_positions = found.positions
}

fn mentions_in(constructors: [Constructor]) -> List<Edge> {
  claim every constructor in constructors {
    every field in constructor.fields {
      every id: TypeId {
        if field.mentions(id) {
          result.has(Edge { from: Size(constructor.owner), to: Size(id) })
        }
      }
    }
  }

  var edges = List<Edge>()
  for constructor in constructors {
    for field in constructor.fields {
      for id in field.mentioned() {
        edges.push(Edge { from: Size(constructor.owner), to: Size(id) })
      }
    }
  }

  edges
}

// A family's fold is for one choice of its parameters, so its types can't hold it at any other.
fn check_parameters(declarations: [DataDeclaration], members: [Size]) {
  first = declarations[members[0]]
  parameters = first.parameters.map(each => each.text)
  for member in members {
    declaration = declarations[member]
    if declaration.parameters.map(each => each.text) != parameters {
      both = "`{first.name.text}` and `{declaration.name.text}` are defined in terms of each other"
      rule = "they must have the same parameters, and pass them on unchanged"
      fail problem(declaration.name.at, "{both}, so {rule}")
    }
  }

  names = Set.of(members.map(member => declarations[member].name.text))
  for member in members {
    for alternative in declarations[member].alternatives {
      for field in alternative.fields { check_unchanged(field, names, parameters) }
    }
  }
}

fn check_unchanged(phrase: TypePhrase, family: Set<Text>, parameters: [Text]) {
  name = phrase.name
  if family.has(name.text) and phrase.arguments.map(each => each.name.text) != parameters {
    rule = "a recursive type must pass its parameters on unchanged"
    fail problem(name.at, "{rule}, as in `{notation.applied(name.text, parameters)}`")
  }

  for argument in phrase.arguments { check_unchanged(argument, family, parameters) }
}

pub fn Schema.has_name(self, name: Str) -> Bool {
  @type_ids.has(name) or @constructor_ids.has(name)
}

pub fn Schema.find_constructor(self, name: Str) -> ConstructorId? { @constructor_ids.get(name) }

pub fn Schema.find_type(self, name: Str) -> TypeId? { @type_ids.get(name) }

// `variables` has the number of each variable that may be used.
pub fn Schema.type_of(self, phrase: TypePhrase, variables: Map<Text, Size>) -> Type {
  name = phrase.name
  if phrase.is_variable {
    number = variables.get(name.text)
      else fail problem(name.at, "`{name.text}` isn't a parameter of this type")

    return :variable(number)
  }

  id = @type_named(name)
  check_arity(name.text, name.at, id.parameters.size, phrase.arguments.size)
  :applied(id, Frozen.of(phrase.arguments.map(argument => @type_of(argument, variables))))
}

fn Schema.type_named(self, name: Name) -> TypeId {
  @find_type(name.text) else fail problem(name.at, "there's no type `{name.text}`")
}

// Where a type's own fold is: in which family, and for which of that family's types.
pub fn Schema.home_of(self, id: TypeId) -> (FamilyId, Position) {
  claim @families.get(Int(result.0)) is some(family) and family.has_type_at(result.1, id)

  family = FamilyId(@family_positions[Int(id)])
  (family, family.declared.find(id) else panic("a type is in its own family"))
}

pub spec fn Schema.family(self, id: FamilyId) -> Family? {
  claim if result is some(family) { family.is_whole(@constructors) }

  @families.get(Int(id))
}
