// What it means for a program to be well typed. Only claims use this module.
import ./numerals { Naturals }
import ./program { Equation, Expression, Function, Pattern, Program }
import ./schema { Schema, TypeId }
import ./types { Type, all_substituted, substituted }

// `variables` has the type of the variable at each position.
pub spec fn pattern_fits(
  schema: Schema,
  pattern: Pattern,
  wanted: Type,
  variables: [Type],
) -> Bool {
  match pattern {
    :wildcard => true
    :variable(variable) => variables.get(variable.position) == wanted
    :node(id, fields) => {
      constructor = schema.constructors.get(Int(id)) else return false
      :applied(owner, arguments) = wanted else return false
      constructor.owner == owner
        and fields.size == constructor.fields.size
        and every at in 0..fields.size {
          pattern_fits(
            schema,
            fields[at],
            substituted(constructor.fields[at], arguments),
            variables,
          )
        }
    }
  }
}

pub spec fn patterns_fit(
  schema: Schema,
  patterns: [Pattern],
  wanted: [Type],
  variables: [Type],
) -> Bool {
  patterns.size == wanted.size
    and every at in 0..patterns.size { pattern_fits(schema, patterns[at], wanted[at], variables) }
}

pub spec fn variable_count(pattern: Pattern) -> Int {
  claim result >= 0

  match pattern {
    :wildcard => 0
    :variable(_) => 1
    :node(_, fields) => fields.sum(field => variable_count(field))
  }
}

pub spec fn total_variables(patterns: [Pattern]) -> Int {
  patterns.sum(each => variable_count(each))
}

// Whether a pattern's variables have the positions from `first` on, from left to right.
pub spec fn is_numbered(pattern: Pattern, first: Int) -> Bool {
  match pattern {
    :wildcard => true
    :variable(variable) => variable.position == first
    :node(_, fields) => every at in 0..fields.size {
      is_numbered(fields[at], first + total_variables(fields[..at]))
    }
  }
}

pub spec fn are_numbered(patterns: [Pattern], first: Int) -> Bool {
  every at in 0..patterns.size {
    is_numbered(patterns[at], first + total_variables(patterns[..at]))
  }
}

pub spec data Signature { variable_count: Int, parameters: List<Type>, result: Type }

pub spec fn signatures_of(functions: [Function]) -> [Signature] {
  functions.map(each => Signature {
    variable_count: each.variables.size,
    parameters: each.parameters,
    result: each.result,
  })
}

pub spec fn are_naturals(schema: Schema, naturals: Naturals, nat: TypeId) -> Bool {
  zero = schema.constructors.get(Int(naturals.zero)) else return false
  successor = schema.constructors.get(Int(naturals.successor)) else return false
  zero.owner == nat
    and zero.fields.size == 0
    and successor.owner == nat
    and successor.fields is [:applied(held, [])]
    and held == nat
}

// The types of an equation's variables, and of the unknowns in its calls.
pub data Typing { variables: List<Type>, unknowns: List<Type> }

pub spec fn expression_fits(
  schema: Schema,
  signatures: [Signature],
  expression: Expression,
  wanted: Type,
  typing: Typing,
) -> Bool {
  match expression {
    :variable(variable) => typing.variables.get(variable.position) == wanted
    :named(_, value) => expression_fits(schema, signatures, value, wanted, typing)
    :numeral(numeral) => wanted is :applied(nat, []) and are_naturals(schema, numeral.naturals, nat)
    :node(id, fields) => {
      constructor = schema.constructors.get(Int(id)) else return false
      :applied(owner, arguments) = wanted else return false
      constructor.owner == owner
        and fields.size == constructor.fields.size
        and every at in 0..fields.size {
          field_type = substituted(constructor.fields[at], arguments)
          expression_fits(schema, signatures, fields[at], field_type, typing)
        }
    }
    :call(call) => {
      callee = signatures.get(Int(call.callee)) else return false
      instance = all_substituted(call.instance, typing.unknowns)
      instance.size == callee.variable_count
        and substituted(callee.result, instance) == wanted
        and call.arguments.size == callee.parameters.size
        and every at in 0..call.arguments.size {
          parameter = substituted(callee.parameters[at], instance)
          expression_fits(schema, signatures, call.arguments[at], parameter, typing)
        }
    }
  }
}

// Whether an equation has its signature's type, with these types put in for the variables.
pub spec fn fits_instance(
  schema: Schema,
  signatures: [Signature],
  equation: Equation,
  own: Signature,
  instance: [Type],
  typing: Typing,
) -> Bool {
  parameters = all_substituted(own.parameters, instance)
  typing.variables.size == total_variables(equation.patterns)
    and patterns_fit(schema, equation.patterns, parameters, typing.variables)
    and expression_fits(
      schema,
      signatures,
      equation.body,
      substituted(own.result, instance),
      typing,
    )
}

// An equation has to work whatever types are put in.
pub spec fn equation_fits(
  schema: Schema,
  signatures: [Signature],
  equation: Equation,
  own: Signature,
) -> Bool {
  are_numbered(equation.patterns, 0) and every instance: [Type] {
    if instance.size == own.variable_count {
      any typing: Typing {
        fits_instance(schema, signatures, equation, own, instance, typing)
      }
    }
  }
}

pub spec fn is_well_typed(program: Program) -> Bool {
  signatures = signatures_of(program.functions)
  every at, function in program.functions {
    (every earlier in 0..at { program.functions[earlier].name != function.name })
      and every equation in function.equations {
        equation_fits(program.schema, signatures, equation, signatures[at])
      }
  }
}
