import ./samples { program_of }

test "mutual functions share a group, which follows the groups that it calls" {
  program = program_of("a : Nat; a = b; b : Nat; b = d (S (d c)); c : Nat; c = b; d : Nat -> Nat")
  groups = in_order(program)
  expect groups.map(group => group.members.map(id => program.functions[id].name).join("+"))
    == ["d", "b+c", "a"]
  expect groups[1].recursive_calls.map(call => (call.caller, call.callee)) == [(0, 1), (1, 0)]
  expect groups.map(group => group.outside_calls.size) == [0, 2, 1]
}
