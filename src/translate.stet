// Translates accepted functions into core definitions.
import ./acceptance { Plan }
import ./cases { Branch, Decision, Slot, Split }
import ./core { Definition, Fold, Handler, Level, Parameter, Term, Type }
import ./program { Expression, FunctionId, Pattern, Program }
import ./schema { ConstructorId }

pub fn definitions(program: Program, plan: Plan) -> List<Definition> {
  match plan {
    :plain(id, decision) => [Translator { program }.plain_definition(id, decision)]
    :recursive(_) => []
  }
}

type Translator { program: read Program }

// What's in hand at one point of a function's decision tree.
type Scope {
  function: FunctionId,
  depth: Level,  // the number of core variables
  slots: List<Term>,
  first_fields: Map<Slot, Slot> = Map(),  // for each slot that has been split
}

fn Translator.plain_definition(self, id: FunctionId, decision: Decision) -> Definition {
  arity = id.parameters.size
  body = @decision(decision, Scope { function: id, depth: arity, slots: variables(0, arity) })
  Definition { name: id.name, parameters: @parameters(id), result: id.result, body }
}

fn Translator.parameters(self, id: FunctionId) -> List<Parameter> {
  names = cases.argument_names(@program.functions[id])
  List.filled_by(names.size, at => Parameter { name: names[at], held: id.parameters[at] })
}

fn Translator.decision(self, decision: Decision, scope: Scope) -> Term {
  match decision {
    :split(split) => @case_fold(split, scope)
    :equation(number) => {
      equation = scope.function.equations[number]
      var bound = List<Term>()
      scope.bind(equation.patterns, 0, edit bound)
      @expression(equation.body, bound)
    }
  }
}

// The core has no `case`, so a split is a fold that ignores the results for the children.
fn Translator.case_fold(self, split: Split, scope: Scope) -> Term {
  family = @program.schema.family_of(split.subject)
  results = family.types.map(id => {
    if id == split.subject { Type.tree(scope.function.result) } else { Type.record([]) }
  })

  var handlers = List<Handler>()
  for constructor in family.constructors { handlers.push(@case_handler(split, constructor, scope)) }
  :fold(Fold { over: split.subject, results, handlers }, scope.slots[split.slot])
}

fn Translator.case_handler(
  self,
  split: Split,
  constructor: ConstructorId,
  scope: Scope,
) -> Handler {
  children = @program.schema.children(constructor).size
  if constructor.owner != split.subject {
    return Handler { names: ignored(constructor.fields.size + children), body: :record([]) }
  }

  branch = split.branch(constructor)
  body = @decision(branch.decision, scope.inside(split.slot, constructor.fields.size, children))
  Handler { names: branch.field_names + ignored(children), body }
}

fn Translator.expression(self, expression: Expression, bound: [Term]) -> Term {
  match expression {
    :variable(variable) => bound[variable.position]
    :numeral(numeral) => :numeral(numeral)
    :node(constructor, fields) => :node(constructor, @expressions(fields, bound))
    :call(call) => :call(call.callee.name, @expressions(call.arguments, bound))
  }
}

fn Translator.expressions(self, expressions: [Expression], bound: [Term]) -> List<Term> {
  var terms = List<Term>()
  for expression in expressions { terms.push(@expression(expression, bound)) }
  terms
}

// The scope in a handler for the node that's in `slot`.
fn Scope.inside(self, slot: Slot, fields: Size, children: Size) -> Scope {
  var inner = copy self
  inner.first_fields[slot] = @slots.size
  inner.slots.append(variables(@depth, fields))
  inner.depth += fields + children
  inner
}

// Adds the term for each variable of some patterns, which match the slots from `first` on.
fn Scope.bind(self, patterns: [Pattern], first: Slot, edit bound: List<Term>) {
  for offset, pattern in patterns {
    match pattern {
      :wildcard => {}
      :variable(_) => bound.push(@slots[first + offset])
      :node(_, fields) => {
        first_field = @first_fields.get(first + offset) else panic("a matched node has been split")
        @bind(fields, first_field, edit bound)
      }
    }
  }
}

fn variables(first: Level, count: Size) -> List<Term> {
  List.filled_by(count, offset => Term.variable(first + offset))
}

fn ignored(count: Size) -> List<Text> { List<Text>.filled(count, "_") }
