// What a family's induction principles say, apart from how they're written. Each has a property for
// each type of the family, and concludes that one type's holds of all its values.
import ./families { Family, Kind, Position, holds_any }
import ./meaning { Tree, has_type }
import ./schema { ConstructorId, Schema }
import ./types { Type, all_substituted, substituted }

// Asks for the property of a kind of node, given these hypotheses about its fields.
pub data Case { kind: Kind, hypotheses: List<Hypothesis> }

// Assumes that the property for one of the family's types holds of the field at this position.
pub data Hypothesis { field: Size, property: Position }

// Whether there's one case for each constructor of the family's types, and none for any other.
spec fn has_each_case(schema: Schema, family: Family, all: [Case]) -> Bool {
  (every position: Position {
    every id: ConstructorId {
      (any case in all { case.kind.owner == position and case.kind.constructor == id })
        == (schema.constructors.get(Int(id)) is some(constructor)
          and family.has_type_at(position, constructor.owner))
    }
  })
    and every j, case in all {
      every i in 0..j {
        all[i].kind.owner != case.kind.owner or all[i].kind.constructor != case.kind.constructor
      }
    }
}

// Whether a case assumes the property of each child, as that child's type has it, and nothing else.
// A child's type is in the family, and so is each field's that holds a declared type, however
// deeply.
spec fn assumes_children(schema: Schema, family: Family, case: Case) -> Bool {
  constructor = schema.constructors.get(Int(case.kind.constructor)) else return false
  some(:applied(_, arguments)) = family.types.get(case.kind.owner) else return false
  fields = all_substituted(constructor.fields, arguments)
  case.kind.fields == fields
    and (every at, field in fields {
      is_assumed = any each in case.hypotheses { each.field == at }
      is_assumed == family.types.has(field) and is_assumed == holds_any(field, family.declared)
    })
    and every each in case.hypotheses {
      fields.get(each.field) is some(field) and family.types.get(each.property) == field
    }
}

pub fn cases(_schema: Schema, family: Family) -> List<Case> {
  proved require _schema.families.has(family)
  claim has_each_case(_schema, family, result)
  claim every case in result { assumes_children(_schema, family, case) }

  family.kinds.map(kind => Case {
    kind,
    hypotheses: kind.children.map(child => {
      Hypothesis { field: child.field, property: child.position }
    }),
  })
}

// Whether the property holds of each node that a case is about, if the case's hypotheses do.
spec fn is_shown(
  schema: Schema,
  family: Family,
  instance: [Type],
  case: Case,
  holds: fn(Position, Tree) -> Bool,
) -> Bool {
  owner = family.types.get(case.kind.owner) else return false
  every node: Tree {
    if node.constructor == case.kind.constructor
        and has_type(schema, node, substituted(owner, instance))
        and (every each in case.hypotheses {
          node.fields.get(each.field) is some(child) and holds(each.property, child)
        }) {
      holds(case.kind.owner, node)
    }
  }
}

// The harm to rule out is a principle that proves something false. Whatever the properties are,
// and whatever types `instance` puts in for the parameters, once each case is shown, they hold of
// every value.
pub proof fn a_principle_is_true(
  schema: Schema,
  family: Family,
  instance: [Type],
  subject: Position,
  holds: fn(Position, Tree) -> Bool,
  value: Tree,
) {
  require schema.families.has(family)
  require family.types.get(subject) is some(owner)
    and has_type(schema, value, substituted(owner, instance))
  require every case in cases(schema, family) { is_shown(schema, family, instance, case, holds) }
  claim holds(subject, value)

  cases_reach_every_value(schema, family, instance, cases(schema, family), holds, value, subject)
}

proof fn cases_reach_every_value(
  schema: Schema,
  family: Family,
  instance: [Type],
  all: [Case],
  holds: fn(Position, Tree) -> Bool,
  value: Tree,
  subject: Position,
) {
  require has_each_case(schema, family, all), every held in family.types { held is :applied(_, _) }
  require family.types.get(subject) is some(owner)
    and has_type(schema, value, substituted(owner, instance))
  require every case in all {
    case.kind.is_of(family.types, schema.constructors)
      and assumes_children(schema, family, case)
      and is_shown(schema, family, instance, case, holds)
  }

  claim holds(subject, value)

  case = all.first_where(each => {
    each.kind.owner == subject and each.kind.constructor == value.constructor
  }) else return

  prove every each in case.hypotheses { holds(each.property, value.fields[each.field]) } by {
    cases_reach_every_value(
      schema,
      family,
      instance,
      all,
      holds,
      value.fields[each.field],
      each.property,
    )
  }
}
