import ./cases { Room }
import ./core_text
import ./generator
import ./let_generator
import ./translation { Translation }

fn Ruler.allows(self, plan: Plan) -> Bool {
  @check(plan) catch _ { return false }
  true
}

fn ids_of(plan: Plan) -> List<FunctionId> {
  match plan {
    :plain(id, _) => [id]
    :recursive(members) => members.map(member => member.id)
  }
}

// Fails if a plan's cases can't be worked out in this many bytes.
fn decide_again(program: Program, plan: Plan, bytes: Size) {
  var room = Room { bytes }
  match plan {
    :plain(id, _) => _ = cases.decide(program.schema, program.functions[id], edit room)
    :recursive(members) => for member in members {
      function = program.functions[member.id]
      _ = cases.split_argument(program.schema, function, member.split.slot, edit room)
    }
  }
}

// Checks that each plan just fits the size of its longest printed definition.
fn check_sizes(text: Str) {
  Translation { program, verdicts, library } = Translation(text)
  expect verdicts.refusals.is_empty()
  for plan in verdicts.plans {
    sizes = ids_of(plan).map(id => {
      definition = library.definitions.get(program.functions[id].name) else panic("it's defined")
      core_text.of(program.schema, library, definition).size
    })

    longest = sizes.max() else panic("a plan has a function")
    expect Ruler(program, longest).allows(plan)
    expect not Ruler(program, longest - 1).allows(plan)
    decide_again(program, plan, longest)
  }
}

test "a definition's size is that of its printed text, to the byte" {
  set_time_limit(120s)
  for seed in 0..1000 { check_sizes(generator.program(seed).definitions) }
}

test "the primes that keep a variable apart from functions are counted" (seed: Int) {
  constants = ["n", "n'", "x2", "arg1", "rec_x3"].map(name => "{name} : Nat\n{name} = 0\n")
  check_sizes(generator.program(seed).definitions + constants.join(""))
}

test "type variables, inner types' folds and handlers' primes are counted" {
  set_time_limit(120s)
  for seed in 0..1000 {
    check_sizes(generator.program(seed, is_generic: true).definitions)
  }
}

test "each use of a name is counted as its value" (seed: Int) {
  check_sizes(let_generator.with_lets(generator.program(seed, each(false, true)).definitions, seed))
}
