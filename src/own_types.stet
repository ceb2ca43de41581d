// Within a recursive group, each function is used only at its own signature's type. So a call has
// to give each of its callee's type variables a variable, and no two of one member's may become
// one.
import ./descent { RecursiveCall }
import ./groups { Group }
import ./part_types { TypedCall }
import ./program { Program }
import ./types { Type }

// The recursive call that can't agree with those before it.
pub data ChangesType { call: Size }

// The members may name their variables differently, so the group has `count` of its own.
pub data Shared { count: Size, of_members: List<List<Type>> }

// A variable of a member's signature, or an open one of one of its equations.
data TypeVariable { member: Size, equation: Size? = none, number: Size }

// Sets of variables that have to be the same type.
type Classes {
  class_of: Map<TypeVariable, Size> = Map(),
  variables: List<List<TypeVariable>> = [],
  signatures: Set<(Size, Size)> = Set(),  // each class, with each member that has a variable in it
}

// `arguments` has each member's shrinking argument.
pub fn share_variables(program: Program, group: Group, arguments: [Size]) -> Shared {
  claim if succeeds { result.of_members.size == group.members.size }
  claim if fails ChangesType(offence) {
    group.recursive_calls.get(offence.call) is some(site) and not site.instance.is_empty()
  }

  var classes = Classes {}
  for call, site in group.recursive_calls {
    if site.instance.is_empty() { continue }

    // What was open in the part that shrinks is settled by its field.
    caller = group.members[site.caller]
    part = site.direct_part(arguments[site.caller], arguments[site.callee]) else panic("it shrinks")
    typed = TypedCall {
      program,
      caller,
      patterns: site.patterns,
      call: site.call,
      instance: site.instance,
    }

    settled = typed.instance_for(part) else panic("it keeps its type")
    own_count = caller.variables.size
    if not (classes.add_call(site, site.instance, own_count)
        and classes.add_call(site, settled, own_count)) {
      fail ChangesType { call }
    }
  }

  var numbers = Map<Size, Size>(), of_members = List<List<Type>>()
  for member, id in group.members {
    of_members.push(List.filled_by(id.variables.size, number => {
      class = classes.find(TypeVariable { member, number })
      Type.variable(numbers.get_or_insert(class, numbers.size))
    }))
  }

  Shared { count: numbers.size, of_members }
}

// The caller's signature has `own_count` variables.
fn Classes.add_call(edit self, site: RecursiveCall, instance: [Type], own_count: Size) -> Bool {
  for number, given in instance {
    :variable(used) = given else return false
    equation: Size? = if used < own_count { none } else { site.equation }
    passed = @find(TypeVariable { member: site.caller, equation, number: used })
    if not @join(passed, @find(TypeVariable { member: site.callee, number })) { return false }
  }

  true
}

fn Classes.find(edit self, variable: TypeVariable) -> Size {
  if @class_of.get(variable) is some(class) { return class }
  class = @variables.size
  @variables.push([])
  _ = @add(variable, class)
  class
}

// Returns false if two variables of one signature would be the same.
fn Classes.join(edit self, one: Size, other: Size) -> Bool {
  if one == other { return true }
  if @variables[one].size > @variables[other].size { return @join(other, one) }
  for variable in replace(edit @variables[one], []) {
    if not @add(variable, other) { return false }
  }

  true
}

fn Classes.add(edit self, variable: TypeVariable, class: Size) -> Bool {
  if variable.equation is none {
    if @signatures.has((class, variable.member)) { return false }
    @signatures.add((class, variable.member))
  }

  @class_of[variable] = class
  @variables[class].push(variable)
  true
}
