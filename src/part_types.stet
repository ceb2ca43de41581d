// A direct part keeps its type. Only a constructor of a type with parameters can be written alike
// at two types, as `Nil` is in `f (Cons Nil xs) = f Nil`.
import ./descent { Part }
import ./parts { repeated_fields }
import ./program { Call, Expression, FunctionId, Pattern, Program }
import ./schema { Schema }
import ./types { Type }

// A recursive call in an equation with these patterns, and the types for its callee's variables.
pub data TypedCall {
  program: read Program,
  caller: FunctionId,
  patterns: [Pattern],
  call: read Call,
  instance: [Type],
}

fn may_differ_in_type(schema: Schema, part: Expression) -> Bool {
  claim result == is_generic(schema, part)

  if part is :named(_, value) { return may_differ_in_type(schema, value) }
  part is :node(constructor, _) and not constructor.owner.parameters.is_empty()
}

// Finds where a call repeats a field, but at another type.
pub fn TypedCall.retyped(self) -> Set<Part> {
  claim every part in result {
    @call.arguments.get(part.passed) is some(argument) and is_generic(@program.schema, argument)
  }

  var found = Set<Part>()
  for passed, argument in @call.arguments {
    if not may_differ_in_type(@program.schema, argument) { continue }
    for matched, whole in @patterns {
      for field in repeated_fields(whole, argument) {
        part = Part { matched, field, passed }
        if not @keeps_type(part) { found.add(part) }
      }
    }
  }

  found
}

pub spec fn is_generic(schema: Schema, part: Expression) -> Bool {
  if part is :named(_, value) { return is_generic(schema, value) }
  part is :node(id, _)
    and schema.constructors.get(Int(id)) is some(constructor)
    and schema.types.get(Int(constructor.owner)) is some(owner)
    and owner.parameters.size > 0
}

// What's open in a call is there to be its callee's own type, so a part can't use it for another.
fn TypedCall.keeps_type(self, part: Part) -> Bool {
  instance = @instance_for(part) else return false
  @could_be_own(instance) or not @could_be_own(@instance)
}

// Whether a call, taken alone, could be at its callee's own type.
fn TypedCall.could_be_own(self, instance: [Type]) -> Bool {
  var used = Set<Size>()
  for number, given in instance {
    :variable(variable) = given else return false
    if @caller == @call.callee and variable != number and variable < @caller.variables.size {
      return false
    }

    used.add(variable)
  }

  used.size == instance.size
}

// The types for a callee's variables once a part has its field's type, or none if it can't have it.
pub fn TypedCall.instance_for(self, part: Part) -> List<Type>? {
  :node(constructor, _) = @patterns[part.matched] else panic("a part is of a node")
  :applied(_, arguments) = @caller.parameters[part.matched] else panic("a node has a data type")
  field = @program.schema.constructors[constructor].fields[part.field].instance(arguments)
  passed = @call.callee.parameters[part.passed].instance(@instance)
  var settled = Map<Size, Type>()
  if not settle(passed, field, @caller.variables.size, edit settled) { return none }
  @instance.map(given => {
    if given is :variable(open) and settled.get(open) is some(found) { found } else { given }
  })
}

// Makes `passed` equal `field`, by settling its open variables, which are those from `first_open`
// on. It only goes as deep as `field`, since what was inferred can be exponentially long.
fn settle(passed: Type, field: Type, first_open: Size, edit settled: Map<Size, Type>) -> Bool {
  match passed {
    :variable(number) if number >= first_open => settled.get_or_insert(number, field) == field
    :variable(_) => passed == field
    :applied(id, parts) => {
      :applied(other, others) = field else return false
      if id != other { return false }
      for at, part in parts {
        if not settle(part, others[at], first_open, edit settled) { return false }
      }

      true
    }
  }
}
