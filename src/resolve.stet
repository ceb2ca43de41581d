// Resolves the names in a parsed file, and checks its types.
import ./numerals { Naturals, Numeral, naturals_of }
import ./program {
  Call, Equation, Example, Expression, Function, FunctionId, Pattern, Program, Variable,
}
import ./schema { ConstructorId, Schema }
import ./source { Offset, problem }
import ./syntax { Phrase }
import ./types { Type }
import ./typing {
  are_numbered, equation_fits, expression_fits, is_numbered, is_well_typed, pattern_fits,
  patterns_fit, signatures_of, total_variables, variable_count,
}

// A number in a pattern is built as a tree, before anything knows whether it's too large.
const max_pattern_number = 10_000

pub fn file(parsed: syntax.File) -> Program {
  claim if succeeds { is_well_typed(result) }

  var resolver = Resolver { program: Program { schema: Schema(parsed.types) } }
  for signature in parsed.signatures { resolver.add_function(signature) }
  for equation in parsed.equations { resolver.add_equation(equation) }
  for example in parsed.examples { resolver.add_example(example) }
  resolver.program
}

type Resolver {
  program: Program,
  function_ids: Map<Text, FunctionId> = Map(),
  numbers: List<Pattern> = [],  // the patterns for 0, 1, 2 and so on, each sharing the one before
}
  claim every function in @program.functions { @function_ids.has(function.name) }
  claim is_well_typed(@program)
  claim every pattern in @numbers { is_number(@program.schema, pattern) }

spec fn is_number(schema: Schema, pattern: Pattern) -> Bool {
  variable_count(pattern) == 0
    and (every first: Size { is_numbered(pattern, first) })
    and naturals_of(schema) is some(naturals)
    and schema.constructors.get(Int(naturals.zero)) is some(zero)
    and every variables: [Type] {
      pattern_fits(schema, pattern, :applied(zero.owner, Frozen.of([])), variables)
    }
}

// The variables of one equation, with their types.
type Scope = Map<Text, (Variable, Type)>

// Whether `variables` has the type of each variable in a scope, at its position.
spec fn has_types_of(variables: [Type], scope: Scope) -> Bool {
  every _, entry in scope { variables.get(entry.0.position) == entry.1 }
}

spec fn is_in_order(scope: Scope) -> Bool {
  every at, entry in scope.entry_list() { entry.value.0.position == at }
}

spec fn Resolver.fits(self, expression: Expression, wanted: Type, variables: [Type]) -> Bool {
  expression_fits(@program.schema, signatures_of(@program.functions), expression, wanted, variables)
}

fn Resolver.add_function(edit self, signature: syntax.Signature) {
  proved require every function in @program.functions { function.equations.is_empty() }
  claim every function in @program.functions { function.equations.is_empty() }

  name = signature.name
  if @function_ids.has(name.text) {
    fail problem(name.at, "`{name.text}` already has a signature")
  }

  parameters =
    signature.parameters.map(parameter => types.plain(@program.schema.type_named(parameter)))
  result_type = types.plain(@program.schema.type_named(signature.result))
  @function_ids[name.text] = FunctionId(@program.functions.size)
  @program.functions.push(Function {
    name: name.text,
    parameters,
    result: result_type,
    at: name.at,
  })
}

fn Resolver.add_equation(edit self, equation: syntax.Equation) {
  name = equation.name
  id = @function_ids.get(name.text) else fail problem(name.at, "`{name.text}` has no signature")
  check_arity(name.text, name.at, id.parameters.size, equation.patterns.size)
  var scope: Scope = Map()
  patterns = @patterns(equation.patterns, id.parameters, edit scope)
  body = @expression(equation.body, id.result, scope)
  resolved = Equation { patterns, body, at: name.at }
  spec signatures = signatures_of(@program.functions)
  prove has_types_of(scope.entry_list().map(entry => entry.value.1), scope)
  prove equation_fits(@program.schema, signatures, resolved, signatures[Int(id)])
  @program.functions[id].equations.push(resolved)
  prove signatures_of(@program.functions) == signatures
}

fn Resolver.add_example(edit self, phrase: Phrase) {
  @program.examples.push(Example { expression: @expression(phrase, none, Map()), at: phrase.at })
}

fn Resolver.patterns(
  edit self,
  phrases: [Phrase],
  wanted: [Type],
  edit scope: Scope,
) -> List<Pattern> {
  proved require is_in_order(scope) and phrases.size == wanted.size
  claim if succeeds {
    is_in_order(scope)
      and scope.size == old scope.size + total_variables(result)
      and are_numbered(result, old scope.size)
      and every variables: [Type] {
        if has_types_of(variables, scope) {
          has_types_of(variables, old scope)
            and patterns_fit(@program.schema, result, wanted, variables)
        }
      }
  }

  var patterns = List<Pattern>()
  for at, phrase in phrases { patterns.push(@pattern(phrase, wanted[at], edit scope)) }

  patterns
}

fn Resolver.pattern(edit self, phrase: Phrase, wanted: Type, edit scope: Scope) -> Pattern {
  proved require is_in_order(scope)
  claim if succeeds {
    is_in_order(scope)
      and scope.size == old scope.size + variable_count(result)
      and is_numbered(result, old scope.size)
      and every variables: [Type] {
        if has_types_of(variables, scope) {
          has_types_of(variables, old scope)
            and pattern_fits(@program.schema, result, wanted, variables)
        }
      }
  }

  match phrase.head {
    :wildcard => :wildcard
    :number(count) => {
      numeral = @numeral(count, phrase.at, wanted)
      if numeral.count > max_pattern_number {
        limit = "a number in a pattern can be at most {max_pattern_number.with_commas()}"
        fail problem(phrase.at, "{limit}, since it becomes that many nested folds")
      }

      @numeral_pattern(numeral)
    }
    :constructor(name) => {
      id = @constructor(name, phrase, wanted)
      :node(id, Frozen.of(@patterns(phrase.arguments, id.fields, edit scope)))
    }
    :name(name) => {
      check_arity(name, phrase.at, 0, phrase.arguments.size)
      if scope.has(name) {
        fail problem(phrase.at, "`{name}` is in these patterns twice")
      }

      variable = Variable { name, position: scope.size }
      scope[name] = (variable, wanted)
      :variable(variable)
    }
  }
}

fn Resolver.numeral_pattern(edit self, numeral: Numeral) -> Pattern {
  proved require numeral.count <= max_pattern_number
  proved require naturals_of(@program.schema) == numeral.naturals
  claim is_number(@program.schema, result)

  Naturals { zero, successor } = numeral.naturals
  while @numbers.size <= numeral.count {
    @numbers.push(match @numbers.last() {
      some(smaller) => :node(successor, Frozen.of([smaller]))
      none => :node(zero, Frozen.of([]))
    })
  }

  @numbers[numeral.count]
}

// `wanted` is none where any type will do.
fn Resolver.expression(self, phrase: Phrase, wanted: Type?, scope: Scope) -> Expression {
  claim every variables: [Type] {
    if succeeds and wanted is some(expected) and has_types_of(variables, scope) {
      @fits(result, expected, variables)
    }
  }

  match phrase.head {
    :wildcard => fail problem(phrase.at, "`_` can only be a pattern")
    :number(count) => :numeral(@numeral(count, phrase.at, wanted))
    :constructor(name) => {
      id = @constructor(name, phrase, wanted)
      :node(id, @expressions(phrase.arguments, id.fields, scope))
    }
    :name(name) => {
      (variable, found) = scope.get(name) else return :call(@call(name, phrase, wanted, scope))
      check_arity(name, phrase.at, 0, phrase.arguments.size)
      @check_type(phrase.at, wanted, found)
      :variable(variable)
    }
  }
}

fn Resolver.expressions(self, phrases: [Phrase], wanted: [Type], scope: Scope) -> List<Expression> {
  claim if succeeds { result.size == phrases.size }
  claim every variables: [Type] {
    if succeeds and has_types_of(variables, scope) {
      every at, each in result { at < wanted.size and @fits(each, wanted[at], variables) }
    }
  }

  List.filled_by(phrases.size, at => @expression(phrases[at], wanted[at], scope))
}

fn Resolver.call(self, name: Str, phrase: Phrase, wanted: Type?, scope: Scope) -> Call {
  claim every variables: [Type] {
    if succeeds and wanted is some(expected) and has_types_of(variables, scope) {
      @fits(:call(result), expected, variables)
    }
  }

  callee =
    @function_ids.get(name) else fail problem(phrase.at, "there's no variable or function `{name}`")

  check_arity(name, phrase.at, callee.parameters.size, phrase.arguments.size)
  @check_type(phrase.at, wanted, callee.result)
  Call {
    callee,
    arguments: Frozen.of(@expressions(phrase.arguments, callee.parameters, scope)),
    at: phrase.at,
  }
}

fn Resolver.constructor(self, name: Str, phrase: Phrase, wanted: Type?) -> ConstructorId {
  id = @program.schema.find_constructor(name)
    else fail problem(phrase.at, "there's no constructor `{name}`")

  check_arity(name, phrase.at, id.fields.size, phrase.arguments.size)
  @check_type(phrase.at, wanted, types.plain(id.owner))
  id
}

fn Resolver.numeral(self, count: Int, at: Offset, wanted: Type?) -> Numeral {
  naturals = naturals_of(@program.schema)
    else fail problem(at, "a number needs a type like `data Nat = Zero | Succ Nat`")

  @check_type(at, wanted, types.plain(naturals.zero.owner))
  Numeral { count, naturals }
}

fn Resolver.check_type(self, at: Offset, wanted: Type?, found: Type) {
  if wanted is some(expected) and expected != found {
    fail problem(
      at,
      "expected the type `{expected.written(@program.schema, [])}`, but this has the type `{found.written(@program.schema, [])}`",
    )
  }
}

fn check_arity(name: Str, at: Offset, wanted: Size, given: Size) {
  if wanted != given {
    fail problem(at, "`{name}` takes {wanted.with_noun("argument", "arguments")}, but has {given}")
  }
}
