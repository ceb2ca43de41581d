// Groups the functions that call each other. A group is accepted and translated as one.
import graph
import ./descent { RecursiveCall }
import ./program { FunctionId, Program }
import ./source { Offset }

// A member's call of a function outside its group.
pub data Use { callee: FunctionId, at: Offset }

pub data Group {
  members: List<FunctionId>,
  recursive_calls: List<RecursiveCall> = [],
  outside_calls: List<Use> = [],
}

// Each group comes after those that it calls.
pub fn in_order(program: Program) -> List<Group> {
  ids = List.filled_by(program.functions.size, at => FunctionId(at))
  var edges = List<(FunctionId, FunctionId)>()
  for caller in ids {
    for equation in caller.equations {
      equation.body.each_call(call => edges.push((caller, call.callee)))
    }
  }

  graph.strongly_connected_components(ids, edges)
    .map(members => group_of(program, members.sorted()))
}

fn group_of(program: Program, members: [FunctionId]) -> Group {
  var group = Group { members }
  for caller, id in members {
    for equation in id.equations {
      equation.body.each_call(call => {
        if members.find(call.callee) is some(callee) {
          group.recursive_calls.push(RecursiveCall {
            caller,
            callee,
            patterns: equation.patterns,
            call,
          })
        } else {
          group.outside_calls.push(Use { callee: call.callee, at: call.at })
        }
      })
    }
  }

  group
}
