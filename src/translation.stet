// Takes a program through acceptance and translation. Its claim is the one that users rely on most.
import ./acceptance { Verdicts, are_sound, is_planned }
import ./core_meaning { Core, by_folds }
import ./kernel { Library }
import ./meaning { Limit, Tree, by_equations, has_type, takes }
import ./program { FunctionId, Program }
import ./resolve
import ./syntax
import ./termination { Outcome, an_accepted_call_finishes }
import ./translate { agrees }
import ./types { Type, substituted }
import ./typing { is_well_typed }

pub data Translation { program: Program, verdicts: Verdicts, library: Library }

// Whether a function's equations and its definition both finish on some arguments, with one value,
// which has the result's type.
spec fn Translation.has_same_value(
  self,
  id: FunctionId,
  instance: [Type],
  arguments: [Tree],
) -> Bool {
  function = @program.functions.get(Int(id)) else return false
  core = Core { schema: @program.schema, library: @library }
  any outcome: Outcome {
    has_type(@program.schema, outcome.value, substituted(function.result, instance))
      and every limit: Limit {
        if limit.depth >= outcome.depth {
          by_equations(@program, id, arguments, limit.depth) == outcome.value
            and by_folds(core, function.name, arguments, limit.depth) == outcome.value
        }
      }
  }
}

spec fn Translation.is_faithful(self) -> Bool {
  every id in @verdicts.accepted {
    @program.functions.get(Int(id)) is some(function) and every instance: [Type] {
      every arguments: [Tree] {
        if takes(@program.schema, function, instance, arguments) {
          @has_same_value(id, instance, arguments)
        }
      }
    }
  }
}

// Fails with the first mistake, if the input isn't a well-formed program.
pub fn Translation.new(text: Str) -> Translation {
  // Whatever types are put in, an accepted function has the same value both ways on all arguments.
  claim if succeeds { result.is_faithful() }

  // The verdicts are those on this program, and just the accepted functions are defined.
  claim if succeeds { identical(result.verdicts, acceptance.judge(result.program)) }
  claim if succeeds {
    every id: FunctionId {
      if result.program.functions.get(Int(id)) is some(function) {
        result.library.definitions.has(function.name) == result.verdicts.accepted.has(id)
      }
    }
  }

  program = resolve.file(syntax.parse(text))
  verdicts = acceptance.judge(program)
  library = translate.library(program, verdicts.plans)
  translation = Translation { program, verdicts, library }
  proof both_ways_agree(translation)
  translation
}

proof fn both_ways_agree(translation: Translation) {
  spec program = translation.program
  spec plans = translation.verdicts.plans

  require is_well_typed(program), are_sound(program, plans)
  require every id in translation.verdicts.accepted {
    is_planned(plans, id)
      and every limit: Limit { agrees(program, translation.library, id, limit.depth) }
  }

  claim translation.is_faithful()

  prove every id in translation.verdicts.accepted {
    every instance: [Type] {
      every arguments: [Tree] {
        if program.functions.get(Int(id)) is some(function)
            and takes(program.schema, function, instance, arguments) {
          translation.has_same_value(id, instance, arguments)
        }
      }
    }
  } by {
    if plans.find_where(plan => plan.has(id)) is some(at) {
      an_accepted_call_finishes(program, plans, at, id, instance, arguments)
    }
  }
}
