// Resolves the names in a parsed file, and checks its types.
import ./inference { Inference }
import ./names { Names }
import ./numerals { Naturals, Numeral, naturals_of }
import ./program {
  Call, Equation, Example, Expression, Function, FunctionId, Pattern, Program, Variable,
}
import ./schema { ConstructorId, Schema }
import ./source { Offset, Problem, check_arity, problem }
import ./syntax { Let, Phrase }
import ./types { Type, all_substituted, instances, substituted }
import ./typing {
  Typing, are_numbered, equation_fits, expression_fits, fits_instance, is_numbered, is_well_typed,
  pattern_fits, patterns_fit, signatures_of, total_variables, variable_count,
}

// A number in a pattern is built as a tree, before anything knows whether it's too large.
const max_pattern_number = 10_000

pub fn file(parsed: syntax.File) -> Program {
  claim if succeeds { is_well_typed(result) }

  var resolver = Resolver { program: Program { schema: Schema(parsed.types) } }
  for signature in parsed.signatures { resolver.add_function(signature) }
  for equation in parsed.equations { resolver.add_equation(equation) }
  for example in parsed.examples { resolver.add_example(example) }
  resolver.program
}

type Resolver {
  program: Program,
  function_ids: Map<Text, FunctionId> = Map(),
  numbers: List<Pattern> = [],  // the patterns for 0, 1, 2 and so on, each sharing the one before
}
  claim every function in @program.functions { @function_ids.has(function.name) }
  claim is_well_typed(@program)
  claim every pattern in @numbers { is_number(@program.schema, pattern) }

spec fn is_number(schema: Schema, pattern: Pattern) -> Bool {
  variable_count(pattern) == 0
    and (every first: Size { is_numbered(pattern, first) })
    and naturals_of(schema) is some(naturals)
    and schema.constructors.get(Int(naturals.zero)) is some(zero)
    and every variables: [Type] {
      pattern_fits(schema, pattern, :applied(zero.owner, Frozen.of([])), variables)
    }
}

// The variables of one equation, with their types.
type Scope = Map<Text, (Variable, Type)>

// Whether a typing does all that's been asked of the unknowns, and suits each variable in a scope.
spec fn suits(typing: Typing, scope: Scope, inference: Inference) -> Bool {
  inference.allows(typing.unknowns) and every _, entry in scope {
    typing.variables.get(entry.0.position) == substituted(entry.1, typing.unknowns)
  }
}

spec fn typing_for(scope: Scope, unknowns: [Type]) -> Typing {
  Typing {
    variables: scope.entry_list().map(entry => substituted(entry.value.1, unknowns)),
    unknowns,
  }
}

spec fn is_in_order(scope: Scope) -> Bool {
  every at, entry in scope.entry_list() { entry.value.0.position == at }
}

spec fn Resolver.fits(self, expression: Expression, wanted: Type, typing: Typing) -> Bool {
  signatures = signatures_of(@program.functions)
  solved = substituted(wanted, typing.unknowns)
  expression_fits(@program.schema, signatures, expression, solved, typing)
}

// Whether each name in scope has its one type.
spec fn Resolver.all_fit(self, names: Names, typing: Typing) -> Bool {
  every name: Text {
    if names.in_scope.get(name) is some(binding) { @fits(binding.expression, binding.held, typing) }
  }
}

fn Resolver.add_function(edit self, signature: syntax.Signature) {
  proved require every function in @program.functions { function.equations.is_empty() }
  claim every function in @program.functions { function.equations.is_empty() }

  name = signature.name
  if @function_ids.has(name.text) {
    fail problem(name.at, "`{name.text}` already has a signature")
  }

  var variables = Map<Text, Size>()
  for parameter in signature.parameters { parameter.add_variables(edit variables) }
  signature.result.add_variables(edit variables)
  parameters = signature.parameters.map(each => @program.schema.type_of(each, variables))
  result_type = @program.schema.type_of(signature.result, variables)
  @function_ids[name.text] = FunctionId(@program.functions.size)
  @program.functions.push(Function {
    name: name.text,
    variables: variables.keys(),
    parameters,
    result: result_type,
    at: name.at,
  })
}

fn Resolver.add_equation(edit self, equation: syntax.Equation) {
  name = equation.name
  id = @function_ids.get(name.text) else fail problem(name.at, "`{name.text}` has no signature")
  check_arity(name.text, name.at, id.parameters.size, equation.patterns.size)
  var scope: Scope = Map(), inference = Inference(id.variables)
  own = types.variables(0, id.variables.size)
  patterns = @patterns(equation.patterns, instances(id.parameters, own), edit scope, edit inference)
  var context = Context { scope, inference }
  body = @expression(equation.body, id.result.instance(own), edit context)
  context.names.check_used()
  resolved = Equation(patterns, body, context.inference.solve(equation.body.at), name.at)
  spec signatures = signatures_of(@program.functions)
  prove every instance: [Type] {
    if instance.size == own.size {
      typing = typing_for(context.scope, all_substituted(resolved.inferred, instance))
      fits_instance(@program.schema, signatures, resolved, signatures[Int(id)], instance, typing)
    }
  } by {
    unknowns = all_substituted(resolved.inferred, instance)
    prove all_substituted(own, unknowns) == instance
  }

  prove equation_fits(@program.schema, signatures, resolved, signatures[Int(id)])
  @program.functions[id].equations.push(resolved)
  prove signatures_of(@program.functions) == signatures
}

fn Resolver.add_example(edit self, phrase: Phrase) {
  if phrase.first_let() is some(at) { fail misplaced_let(at) }
  var context = Context { scope: Map(), inference: Inference([]) }
  any_type = context.inference.fresh(1)[0]
  expression = @expression(phrase, any_type, edit context)
  _ = context.inference.solve(phrase.at)
  @program.examples.push(Example { expression, at: phrase.at })
}

fn Resolver.patterns(
  edit self,
  phrases: [Phrase],
  wanted: [Type],
  edit scope: Scope,
  edit inference: Inference,
) -> List<Pattern> {
  proved require is_in_order(scope) and phrases.size == wanted.size
  claim inference.extends(old inference)
  claim if succeeds {
    is_in_order(scope)
      and scope.size == old scope.size + total_variables(result)
      and are_numbered(result, old scope.size)
      and every typing: Typing {
        solved = all_substituted(wanted, typing.unknowns)
        if suits(typing, scope, inference) {
          suits(typing, old scope, old inference)
            and patterns_fit(@program.schema, result, solved, typing.variables)
        }
      }
  }

  var patterns = List<Pattern>()
  for at, phrase in phrases {
    patterns.push(@pattern(phrase, wanted[at], edit scope, edit inference))
  }

  patterns
}

fn Resolver.pattern(
  edit self,
  phrase: Phrase,
  wanted: Type,
  edit scope: Scope,
  edit inference: Inference,
) -> Pattern {
  proved require is_in_order(scope)
  claim inference.extends(old inference)
  claim if succeeds {
    is_in_order(scope)
      and scope.size == old scope.size + variable_count(result)
      and is_numbered(result, old scope.size)
      and every typing: Typing {
        solved = substituted(wanted, typing.unknowns)
        if suits(typing, scope, inference) {
          suits(typing, old scope, old inference)
            and pattern_fits(@program.schema, result, solved, typing.variables)
        }
      }
  }

  match phrase.head {
    :wildcard => :wildcard
    :let(_) => fail misplaced_let(phrase.at)
    :number(count) => {
      numeral = @numeral(count, phrase.at, wanted, edit inference)
      if numeral.count > max_pattern_number {
        limit = "a number in a pattern can be at most {max_pattern_number.with_commas()}"
        fail problem(phrase.at, "{limit}, since it becomes that many nested folds")
      }

      @numeral_pattern(numeral)
    }
    :constructor(name) => {
      (id, fields) = @constructor(name, phrase, wanted, edit inference)
      :node(id, Frozen.of(@patterns(phrase.arguments, fields, edit scope, edit inference)))
    }
    :name(name) => {
      check_arity(name, phrase.at, 0, phrase.arguments.size)
      if scope.has(name) {
        fail problem(phrase.at, "`{name}` is in these patterns twice")
      }

      variable = Variable { name, position: scope.size }
      scope[name] = (variable, wanted)
      :variable(variable)
    }
  }
}

fn misplaced_let(at: Offset) -> Problem {
  problem(at, "a `let` can only be on the right side of an equation")
}

fn Resolver.numeral_pattern(edit self, numeral: Numeral) -> Pattern {
  proved require numeral.count <= max_pattern_number
  proved require naturals_of(@program.schema) == numeral.naturals
  claim is_number(@program.schema, result)

  Naturals { zero, successor } = numeral.naturals
  while @numbers.size <= numeral.count {
    @numbers.push(match @numbers.last() {
      some(smaller) => :node(successor, Frozen.of([smaller]))
      none => :node(zero, Frozen.of([]))
    })
  }

  @numbers[numeral.count]
}

// What's known while one right side or example is resolved.
type Context { scope: Scope, names: Names = Names(), inference: Inference }

// What it means to resolve some expressions, as the context goes from `before` to `after`:
// - The same variables and names are in scope afterwards.
// - The expressions use only values that have been named, each under its own number.
// - Any typing that does what's been asked of the unknowns gives each the type that's wanted.
spec fn Resolver.resolves(
  self,
  expressions: [Expression],
  wanted: [Type],
  before: Context,
  after: Context,
) -> Bool {
  identical(after.scope, before.scope)
    and after.names.extends(before.names)
    and (every values: [Expression] {
      if after.names.values.is_prefix_of(values) and before.names.draw_on(values) {
        every each in expressions { each.draws_on(values) }
      }
    })
    and every typing: Typing {
      if suits(typing, after.scope, after.inference) and @all_fit(before.names, typing) {
        every at, each in expressions { at < wanted.size and @fits(each, wanted[at], typing) }
      }
    }
}

fn Resolver.expression(self, phrase: Phrase, wanted: Type, edit context: Context) -> Expression {
  claim context.inference.extends(old context.inference)
  claim if succeeds { @resolves([result], [wanted], old context, context) }

  match phrase.head {
    :wildcard => fail problem(phrase.at, "`_` can only be a pattern")
    :let(written) => @let_body(written, wanted, edit context)
    :number(count) => :numeral(@numeral(count, phrase.at, wanted, edit context.inference))
    :constructor(name) => {
      (id, fields) = @constructor(name, phrase, wanted, edit context.inference)
      :node(id, @expressions(phrase.arguments, fields, edit context))
    }
    :name(name) => {
      @local(name, phrase, wanted, edit context)
        else :call(@call(name, phrase, wanted, edit context))
    }
  }
}

// The value is resolved once, where it's written, so nothing in the body can change its meaning.
fn Resolver.let_body(self, written: Let, wanted: Type, edit context: Context) -> Expression {
  claim context.inference.extends(old context.inference)
  claim if succeeds { @resolves([result], [wanted], old context, context) }

  held = context.inference.fresh(1)[0]
  value = @expression(written.stands_for, held, edit context)
  hidden = context.names.enter(written.name, value, held)
  body = @expression(written.body, wanted, edit context)
  context.names.leave(written.name.text, hidden)
  body
}

// Resolves a `let`'s name, or else a pattern's variable, if there's either.
fn Resolver.local(
  self,
  name: Str,
  phrase: Phrase,
  wanted: Type,
  edit context: Context,
) -> Expression? {
  (expression, found) = if context.names.use(name) is some(binding) {
    (binding.expression, binding.held)
  } else {
    (variable, held) = try context.scope.get(name)
    (Expression.variable(variable), held)
  }

  check_arity(name, phrase.at, 0, phrase.arguments.size)
  context.inference.equate(@program.schema, phrase.at, wanted, found)
  expression
}

fn Resolver.expressions(
  self,
  phrases: [Phrase],
  wanted: [Type],
  edit context: Context,
) -> List<Expression> {
  claim context.inference.extends(old context.inference)
  claim if succeeds {
    result.size == phrases.size and @resolves(result, wanted, old context, context)
  }

  var expressions = List<Expression>()
  expressions.reserve(phrases.size)
  for at, phrase in phrases {
    expressions.push(@expression(phrase, wanted[at], edit context))
  }

  expressions
}

fn Resolver.call(self, name: Str, phrase: Phrase, wanted: Type, edit context: Context) -> Call {
  claim context.inference.extends(old context.inference)
  claim if succeeds { @resolves([:call(result)], [wanted], old context, context) }

  callee =
    @function_ids.get(name) else fail problem(phrase.at, "there's no variable or function `{name}`")

  check_arity(name, phrase.at, callee.parameters.size, phrase.arguments.size)
  instance = context.inference.fresh(callee.variables.size)
  context.inference.equate(@program.schema, phrase.at, wanted, callee.result.instance(instance))
  arguments = @expressions(phrase.arguments, instances(callee.parameters, instance), edit context)
  Call { callee, instance, arguments: Frozen.of(arguments), at: phrase.at }
}

// Also returns the types that the constructor's fields have here.
fn Resolver.constructor(
  self,
  name: Str,
  phrase: Phrase,
  wanted: Type,
  edit inference: Inference,
) -> (ConstructorId, List<Type>) {
  claim inference.extends(old inference)
  claim if succeeds {
    @program.schema.constructors.get(Int(result.0)) is some(constructor)
      and result.1.size == phrase.arguments.size
      and every typing: Typing {
        if inference.allows(typing.unknowns) {
          substituted(wanted, typing.unknowns) is :applied(owner, arguments)
            and owner == constructor.owner
            and all_substituted(result.1, typing.unknowns)
              == all_substituted(constructor.fields, arguments)
        }
      }
  }

  id = @program.schema.find_constructor(name)
    else fail problem(phrase.at, "there's no constructor `{name}`")

  check_arity(name, phrase.at, id.fields.size, phrase.arguments.size)
  instance = inference.fresh(id.owner.parameters.size)
  fields = instances(id.fields, instance)
  inference.equate(@program.schema, phrase.at, wanted, :applied(id.owner, Frozen.of(instance)))
  (id, fields)
}

fn Resolver.numeral(
  self,
  count: Int,
  at: Offset,
  wanted: Type,
  edit inference: Inference,
) -> Numeral {
  claim inference.extends(old inference)
  claim if succeeds {
    result.count == count
      and naturals_of(@program.schema) == result.naturals
      and @program.schema.constructors.get(Int(result.naturals.zero)) is some(zero)
      and every typing: Typing {
        if inference.allows(typing.unknowns) {
          substituted(wanted, typing.unknowns) == Type.applied(zero.owner, Frozen.of([]))
        }
      }
  }

  naturals = naturals_of(@program.schema)
    else fail problem(at, "a number needs a type like `data Nat = Zero | Succ Nat`")

  inference.equate(@program.schema, at, wanted, types.plain(naturals.zero.owner))
  Numeral { count, naturals }
}
