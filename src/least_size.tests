import ./core_text
import ./generator
import ./groups
import ./let_generator
import ./samples { doublings, generic_source_of, nested }
import ./translation { Translation }

// A group that's wrongly taken to be too large would be judged on its shared types.
fn check_least_bytes(text: Str) {
  Translation { program, library, .. } = Translation(text)
  for group in groups.in_order(program) {
    least = group.members.sum(id => program.functions[id].equations.sum(equation => {
      of_right_side(program, equation, group.recursive_offsets())
    }))

    for id in group.members {
      definition = library.definitions.get(program.functions[id].name) else panic("it's accepted")
      expect least <= core_text.of(program.schema, library, definition).size
    }
  }
}

test "a random group's right sides print as no fewer bytes than they're taken to" (seed: Int) {
  check_least_bytes(
    let_generator.with_lets(generator.program(seed, each(false, true)).definitions, seed)
  )
}

test "nor do those that are nearly all of a definition, even with a long part that isn't printed" {
  part = nested("Cons 1", 20, "ys")
  first = each("Nil", "y", "1", "S y", "g y y", "f ({part}) y", "f ({part}) (S y)")
  body = "{doublings(each("Pair", "g"), 10, first)}g y x"
  f = "f : List Nat -> Nat -> Nat; f (Cons y ({part})) _ = {body}; f _ _ = 0"
  check_least_bytes(generic_source_of("{f}; g : a -> b -> Nat; g _ _ = 0"))
}
