// Types, such as `List (Pair a Nat)`.
import ./schema { Schema, TypeId }

// A variable is numbered within its declaration or signature. Arguments are shared, so a type can
// be exponentially longer than the memory it takes. Only walk one whose length is known to be
// small.
pub type Type = variable(Size) | applied(TypeId, Frozen<List<Type>>)

// A type that has no arguments.
pub fn plain(id: TypeId) -> Type { :applied(id, Frozen.of([])) }

// The variables from `first` on.
pub fn variables(first: Size, count: Size) -> List<Type> {
  List.filled_by(count, offset => Type.variable(first + offset))
}

pub spec fn substituted(written: Type, arguments: [Type]) -> Type {
  match written {
    :variable(number) => arguments.get(number) else written
    :applied(id, parts) => :applied(id, Frozen.of(parts.map(part => substituted(part, arguments))))
  }
}

pub spec fn all_substituted(written: [Type], arguments: [Type]) -> [Type] {
  written.map(each => substituted(each, arguments))
}

// Replaces each variable with its argument.
pub fn Type.instance(self, arguments: [Type]) -> Type {
  claim result == substituted(self, arguments)
  claim every outer: [Type] {
    substituted(result, outer) == substituted(self, all_substituted(arguments, outer))
  }

  match self {
    :variable(number) => arguments[number]
    :applied(_, []) => self
    :applied(id, parts) => :applied(id, Frozen.of(parts.map(part => part.instance(arguments))))
  }
}

pub fn instances(written: [Type], arguments: [Type]) -> List<Type> {
  claim result == all_substituted(written, arguments)
  claim every outer: [Type] {
    all_substituted(result, outer) == all_substituted(written, all_substituted(arguments, outer))
  }

  written.map(each => each.instance(arguments))
}

pub spec fn Type.mentions(self, wanted: TypeId) -> Bool {
  :applied(id, parts) = self else return false
  id == wanted or any part in parts { part.mentions(wanted) }
}

// The data types that are named in a type, from the left.
pub fn Type.mentioned(self) -> List<TypeId> {
  claim every id: TypeId { result.has(id) == @mentions(id) }

  var found = List<TypeId>()
  @add_mentioned(edit found)
  found
}

fn Type.add_mentioned(self, edit found: List<TypeId>) {
  claim every id: TypeId { found.has(id) == ((old found).has(id) or @mentions(id)) }

  :applied(id, parts) = self else return
  found.push(id)
  for part in parts { part.add_mentioned(edit found) }
}

// Adds the variables that are in a type, from the left.
pub fn Type.add_variables(self, edit found: Set<Size>) {
  match self {
    :variable(number) => found.add(number)
    :applied(_, parts) => for part in parts { part.add_variables(edit found) }
  }
}

// Writes a type in the input's notation. `names` has the name of each variable.
pub fn Type.written(self, schema: Schema, names: [Text]) -> Text {
  var text = ""
  @add_text(edit text, schema, names)
  text
}

fn Type.add_text(self, edit text: Text, schema: Schema, names: [Text]) {
  match self {
    :variable(number) => text.add(names[number])
    :applied(id, parts) => {
      text.add(id.name)
      for part in parts {
        is_applied = part is :applied(_, [_, ..])
        text.add(if is_applied { " (" } else { " " })
        part.add_text(edit text, schema, names)
        if is_applied { text.add(")") }
      }
    }
  }
}
