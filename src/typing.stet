// What it means for a pattern to be well typed. Only claims use this module.
import ./program { Pattern }
import ./schema { Schema, TypeId }

// `variables` has the type of the variable at each position.
pub spec fn pattern_fits(
  schema: Schema,
  pattern: Pattern,
  wanted: TypeId,
  variables: [TypeId],
) -> Bool {
  match pattern {
    :wildcard => true
    :variable(variable) => variables.get(variable.position) == wanted
    :node(id, fields) => {
      constructor = schema.constructors.get(Int(id)) else return false
      constructor.owner == wanted
        and fields.size == constructor.fields.size
        and every at in 0..fields.size {
          pattern_fits(schema, fields[at], constructor.fields[at], variables)
        }
    }
  }
}

pub spec fn patterns_fit(
  schema: Schema,
  patterns: [Pattern],
  wanted: [TypeId],
  variables: [TypeId],
) -> Bool {
  patterns.size == wanted.size
    and every at in 0..patterns.size { pattern_fits(schema, patterns[at], wanted[at], variables) }
}
