// Has a group judged as if its `let`s were written out by hand.
//
// All the uses of a name share one type, but that's only a check for mistakes. Written out, each
// copy of a value such as `Nil` has a type of its own, and so has each copy of a call.
import ./descent { RecursiveCall }
import ./groups { Group }
import ./least_size
import ./let_types { CallCopy, Reuse }
import ./own_types
import ./part_types { TypedCall }
import ./program { FunctionId, Program }
import ./size

// Gives a group's recursive calls their written-out types, if those could change its verdict.
pub fn group_to_judge(program: Program, group: Group) -> Group {
  proved require group.is_whole(program)
  claim result.is_whole(program)
  claim result.members == group.members and result.outside_calls == group.outside_calls

  reuses = let_types.reuses_in(program, group)
  if reuses.is_empty() or is_too_large_anyway(program, group, reuses) { return group }
  if shared_types_suffice(program, group) { return group }
  with_copies(program, group, reuses)
}

// Such a group is refused whatever its types are, and its calls could have too many copies to type.
// This is the only case in which a name's shared type can decide which refusal it gets.
fn is_too_large_anyway(program: Program, group: Group, reuses: [Reuse]) -> Bool {
  recursive = group.recursive_offsets()
  least = reuses.sum(reuse => {
    least_size.of_right_side(program, reuse.function.equations[reuse.equation], recursive)
  })

  least > size.max_bytes
}

// Types only matter where they rule out a direct part, or make a call change type. If the shared
// types do neither, then nor would the freer types of the written-out group, which would shrink the
// same arguments and have the same fold.
fn shared_types_suffice(program: Program, group: Group) -> Bool {
  if group.recursive_calls.any(site => not site.retyped.is_empty()) { return false }
  :chosen(arguments) =
    descent.choose(group.arities(program), group.recursive_calls) else return false
  _ = own_types.share_variables(program, group, arguments) catch _ { return false }
  true
}

// The group with a recursive call for each copy whose types may differ, in the order of the
// written-out equations.
fn with_copies(program: Program, group: Group, reuses: [Reuse]) -> Group {
  proved require group.is_whole(program)
  claim result.is_whole(program)
  claim result.members == group.members and result.outside_calls == group.outside_calls

  copies = let_types.copies_in(program, group, reuses)
  ranked = group.recursive_calls.flat_map(site => {
    typed_copies(program, group.members[site.caller], site, copies.get(site.call.at) else [])
  })

  in_order = ranked.sorted_by(((rank, site)) => (site.caller, site.equation, rank))
  sites = in_order.map(each => each.1)
  prove every site in group.recursive_calls {
    any typed in sites { is_copy(program, typed, site) }
  }

  prove every typed in sites {
    any site in group.recursive_calls { is_copy(program, typed, site) }
  }

  Group { ..group, recursive_calls: sites }
}

// Whether two calls differ only in their types, and the first has no new part but a generic one.
spec fn is_copy(program: Program, typed: RecursiveCall, site: RecursiveCall) -> Bool {
  typed.caller == site.caller
    and typed.callee == site.callee
    and typed.patterns == site.patterns
    and typed.call == site.call
    and typed.instance.size == site.instance.size
    and every part in typed.retyped {
      site.retyped.has(part)
        or (site.call.arguments.get(part.passed) is some(argument)
          and part_types.is_generic(program.schema, argument))
    }
}

// A call for each copy, with its rank. One in an equation that reuses no name stays as it is.
fn typed_copies(
  program: Program,
  caller: FunctionId,
  site: RecursiveCall,
  copies: [CallCopy],
) -> List<(Size, RecursiveCall)> {
  require every each in copies { each.instance.size == site.instance.size }
  claim result.size > 0 and every each in result { is_copy(program, each.1, site) }

  if copies.is_empty() { return [(0, site)] }
  copies.map(each => {
    instance = each.instance
    typed = TypedCall { program, caller, patterns: site.patterns, call: site.call, instance }
    (each.rank, RecursiveCall { ..site, instance, retyped: typed.retyped() })
  })
}
