// Groups the functions that call each other. A group is accepted and translated as one.
import ./components { Components, Edge }
import ./descent { RecursiveCall }
import ./part_types { TypedCall }
import ./program { Call, Equation, Function, FunctionId, Pattern, Program }
import ./source { Offset }
import ./types

// A member's call of a function outside its group.
pub data OutsideCall { callee: FunctionId, at: Offset }

pub data Group {
  members: List<FunctionId>,
  recursive_calls: List<RecursiveCall> = [],
  outside_calls: List<OutsideCall> = [],
}

pub fn Group.arities(self, program: Program) -> List<Size> {
  @members.map(id => program.functions[id].parameters.size)
}

// Where the recursive calls are written.
pub fn Group.recursive_offsets(self) -> Set<Offset> {
  Set.of(@recursive_calls.map(site => site.call.at))
}

// Whether one of a function's equations has these patterns, and makes this call.
pub spec fn makes(program: Program, id: FunctionId, patterns: [Pattern], call: Call) -> Bool {
  function = program.functions.get(Int(id)) else return false
  any equation in function.equations {
    equation.patterns == patterns and equation.body.has_call(call)
  }
}

pub spec fn Group.lists(self, caller: Size, patterns: [Pattern], call: Call) -> Bool {
  if @members.has(call.callee) {
    any site in @recursive_calls {
      site.caller == caller and site.patterns == patterns and site.call == call
    }
  } else {
    any outside in @outside_calls { outside.callee == call.callee }
  }
}

pub spec fn Group.lists_all(self, caller: Size, equations: [Equation]) -> Bool {
  every equation in equations {
    every call: Call {
      if equation.body.has_call(call) { @lists(caller, equation.patterns, call) }
    }
  }
}

// Whether a group lists each call that's in its members' equations.
pub spec fn Group.has_every_call(self, program: Program) -> Bool {
  every caller, id in @members {
    program.functions.get(Int(id)) is some(function) and @lists_all(caller, function.equations)
  }
}

// Whether each call that a group lists is in its members' equations.
pub spec fn Group.has_real_calls(self, program: Program) -> Bool {
  (every site in @recursive_calls {
    @members.get(site.callee) == site.call.callee
      and site.instance.size == site.call.instance.size
      and @members.get(site.caller) is some(id)
      and makes(program, id, site.patterns, site.call)
      and every part in site.retyped {
        site.call.arguments.get(part.passed) is some(argument)
          and part_types.is_generic(program.schema, argument)
      }
  })
    and every outside in @outside_calls {
      not @members.has(outside.callee) and any id in @members { calls(program, id, outside.callee) }
    }
}

pub spec fn calls(program: Program, caller: FunctionId, callee: FunctionId) -> Bool {
  function = program.functions.get(Int(caller)) else return false
  any equation in function.equations {
    any call: Call { equation.body.has_call(call) and call.callee == callee }
  }
}

// Whether a group lists just the calls of its members, and has no member twice.
pub spec fn Group.is_whole(self, program: Program) -> Bool {
  @has_every_call(program) and @has_real_calls(program) and every j in 0..@members.size {
    every i in 0..j { @members[i] != @members[j] }
  }
}

// Whether each function is in just one of the groups.
pub spec fn is_partition(program: Program, all: [Group]) -> Bool {
  (every id: FunctionId {
    (Int(id) < program.functions.size) == any group in all { group.members.has(id) }
  })
    and every at, group in all {
      every earlier in 0..at {
        every id in group.members { not all[earlier].members.has(id) }
      }
    }
}

pub fn in_order(program: Program) -> List<Group> {
  claim is_partition(program, result)
  claim every group in result { group.is_whole(program) }

  // Each group comes after those that it calls.
  claim every at, group in result {
    every outside in group.outside_calls {
      any earlier in 0..at { result[earlier].members.has(outside.callee) }
    }
  }

  found = Components(program.functions.size, call_graph(program))
  found.members.map(nodes => group_of(program, nodes.map(node => FunctionId(node))))
}

fn call_graph(program: Program) -> List<Edge> {
  claim every caller: FunctionId {
    every callee: FunctionId {
      if calls(program, caller, callee) {
        result.has(Edge { from: Size(caller), to: Size(callee) })
      }
    }
  }

  var edges = List<Edge>()
  for from, function in program.functions {
    edges.append(callees(function).map(callee => Edge { from, to: Size(callee) }))
  }

  edges
}

fn callees(function: Function) -> List<FunctionId> {
  claim every equation in function.equations {
    every call: Call {
      if equation.body.has_call(call) { result.has(call.callee) }
    }
  }

  function.equations.flat_map(equation => equation.body.calls().map(call => call.callee))
}

fn group_of(program: Program, members: [FunctionId]) -> Group {
  claim result.members == members
  claim result.has_every_call(program) and result.has_real_calls(program)

  var group = Group { members }
  for caller, id in members { group.add_member(program, caller, id) }

  group
}

fn Group.add_member(edit self, program: Program, caller: Size, id: FunctionId) {
  proved require @members.get(caller) == id and @has_real_calls(program)
  claim @extends(old self) and @has_real_calls(program)
  claim program.functions.get(Int(id)) is some(function) and @lists_all(caller, function.equations)

  equations = id.equations
  for at, equation in equations {
    invariant @extends(old self)
      and @has_real_calls(program)
      and @lists_all(caller, equations[..at])

    found = equation.body.calls()
    for count, call in found {
      invariant every done in 0..count { @lists(caller, equation.patterns, found[done]) }

      if @members.find(call.callee) is some(callee) {
        instance = types.instances(call.instance, equation.inferred)
        patterns = equation.patterns
        retyped = TypedCall { program, caller: id, patterns, call, instance }.retyped()
        site = RecursiveCall { caller, callee, equation: at, patterns, call, instance, retyped }
        @recursive_calls.push(site)
      } else {
        @outside_calls.push(OutsideCall { callee: call.callee, at: call.at })
      }
    }
  }
}

spec fn Group.extends(self, before: Group) -> Bool {
  @members == before.members
    and (every site in before.recursive_calls { @recursive_calls.has(site) })
    and every outside in before.outside_calls { @outside_calls.has(outside) }
}
