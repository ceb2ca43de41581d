// What a type's induction principle says, apart from how it's written. It has a property for each
// type of the family, and concludes that the type's own holds of all its values.
import ./meaning { Tree, has_type }
import ./schema { ConstructorId, Schema, TypeId }

// Asks for the property of a node, given these hypotheses about its fields.
pub data Case { constructor: ConstructorId, hypotheses: List<Hypothesis> }

// Assumes that the property for the type `property` holds of the field at this position.
pub data Hypothesis { field: Size, property: TypeId }

// Whether there's one case for each constructor of the family's types, and none for any other.
spec fn has_each_case(schema: Schema, subject: TypeId, all: [Case]) -> Bool {
  family = schema.family(subject) else return false
  (every id: ConstructorId {
    (any case in all { case.constructor == id })
      == (schema.constructors.get(Int(id)) is some(constructor)
        and family.types.has(constructor.owner))
  })
    and every j in 0..all.size {
      every i in 0..j { all[i].constructor != all[j].constructor }
    }
}

// Whether a case assumes the property of each child, as that child's type has it, and nothing else.
spec fn assumes_children(schema: Schema, case: Case) -> Bool {
  constructor = schema.constructors.get(Int(case.constructor)) else return false
  (every field in 0..constructor.fields.size {
    (any each in case.hypotheses { each.field == field })
      == schema.is_child(case.constructor, field)
  }) and every each in case.hypotheses { constructor.fields.get(each.field) == each.property }
}

pub fn cases(schema: Schema, subject: TypeId) -> List<Case> {
  claim has_each_case(schema, subject, result)
  claim every case in result { assumes_children(schema, case) }

  schema.family_of(subject).constructors.map(constructor => case_for(schema, constructor))
}

fn case_for(schema: Schema, constructor: ConstructorId) -> Case {
  claim result.constructor == constructor
  claim if Int(constructor) < schema.constructors.size { assumes_children(schema, result) }

  hypotheses = schema.children(constructor)
    .map(field => { Hypothesis { field, property: constructor.fields[field] } })

  Case { constructor, hypotheses }
}

// Whether the property holds of each node that a case is about, if the case's hypotheses do.
spec fn is_shown(schema: Schema, case: Case, holds: fn(TypeId, Tree) -> Bool) -> Bool {
  constructor = schema.constructors.get(Int(case.constructor)) else return false
  every node: Tree {
    if node.constructor == case.constructor
        and has_type(schema, node, constructor.owner)
        and (every each in case.hypotheses {
          node.fields.get(each.field) is some(child) and holds(each.property, child)
        }) {
      holds(constructor.owner, node)
    }
  }
}

// The harm to rule out is a principle that proves something false. Whatever the properties are,
// once each case is shown, they hold of every value.
pub proof fn a_principle_is_true(
  schema: Schema,
  subject: TypeId,
  holds: fn(TypeId, Tree) -> Bool,
  value: Tree,
) {
  require has_type(schema, value, subject)
  require every case in cases(schema, subject) { is_shown(schema, case, holds) }
  claim holds(subject, value)

  cases_reach_every_value(schema, subject, cases(schema, subject), holds, value, subject)
}

proof fn cases_reach_every_value(
  schema: Schema,
  subject: TypeId,
  all: [Case],
  holds: fn(TypeId, Tree) -> Bool,
  value: Tree,
  owner: TypeId,
) {
  require has_each_case(schema, subject, all), has_type(schema, value, owner)
  require every case in all {
    assumes_children(schema, case) and is_shown(schema, case, holds)
  }

  require schema.family(subject) is some(family) and family.types.has(owner)
  claim holds(owner, value)

  case = all.first_where(each => each.constructor == value.constructor) else return
  prove every each in case.hypotheses { holds(each.property, value.fields[each.field]) } by {
    cases_reach_every_value(schema, subject, all, holds, value.fields[each.field], each.property)
  }
}
