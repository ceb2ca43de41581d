// Evaluates a core term. Like by_equations, it keeps a stack of its own.
//
// The result for a child, and an entry of a record, are worked out only where they're used. That
// can't change a value, since every term finishes, and it keeps the work in proportion to the
// equations'. Otherwise a fold that only stands for a `case` would visit its whole tree.
import ./core { Fold, Level, Term }
import ./families { Position }
import ./kernel { Library }
import ./memo { Base, Memo }
import ./numerals { Naturals, naturals_of }
import ./schema { ConstructorId, Schema }
import ./values { Value }

// What the variables stand for, and where the evaluation of the body that they're for began.
data Scope { operands: Frozen<List<Operand>>, base: Base }

// The result for a child is only ever in a scope that begins with its fold's own, so it needs just
// the size of that one.
type Operand =
  | tree(Value)
  | closure(Term, Scope)  // a lambda or a record
  | child_result(Frozen<Fold>, outer: Level, Position, child: Value)

// All but `evaluate` take their operands from the top of the stack.
type Step =
  | evaluate(Term, Scope)
  | remember(Base, number: Size)
  | build(ConstructorId)
  | call(Text)
  | apply(argument_count: Size)
  | select(Text)
  | fold(Frozen<Fold>, Scope)

type Machine {
  schema: read Schema,
  library: read Library,
  naturals: Naturals?,
  steps: List<Step> = [],
  stack: List<Operand> = [],
  named: Memo = Memo(),
}

// The term has to be well typed, with no free variables, and its type has to be a data type.
pub fn evaluate(schema: Schema, library: Library, term: Term) -> Value {
  naturals = naturals_of(schema)
  var machine = Machine { schema, library, naturals }
  machine.enter(term, Frozen.of([]))
  while machine.steps.pop() is some(step) { machine.run(step) }
  machine.pop_trees(1)[0]
}

fn Machine.run(edit self, step: Step) {
  match step {
    :evaluate(term, scope) => @begin(term, scope)
    :remember(base, number) => {
      value = @pop_trees(1)[0]
      @named.put(base, number, value)
      @stack.push(:tree(value))
    }
    :build(constructor) => {
      fields = @pop_trees(@schema.constructors[constructor].fields.size)
      @stack.push(:tree(values.build(@naturals, constructor, fields)))
    }
    :call(name) => {
      callee = @library.definitions.get(name) else panic("only defined functions are called")
      @enter(callee.body, Frozen.of(pop(edit @stack, callee.parameters.size)))
    }
    :apply(argument_count) => {
      arguments = pop(edit @stack, argument_count)
      some(:closure(:lambda(_, body), scope)) = @stack.pop() else panic("only a lambda is applied")
      @enter(body.value, Frozen.of(scope.operands.value + arguments))
    }
    :select(label) => {
      some(:closure(:record(entries), scope)) = @stack.pop() else panic("only a record has entries")
      entry = entries.first_where(each => each.label == label) else panic("the entry exists")
      @enter(entry.term, scope.operands)
    }
    :fold(fold, scope) => @fold(fold, scope.operands.value, fold.over, @pop_trees(1)[0])
  }
}

// Arranges to evaluate the body of a definition, a lambda, an entry or a handler.
fn Machine.enter(edit self, body: Term, take operands: Frozen<List<Operand>>) {
  base = @steps.size
  @named.begin(base)
  @steps.push(:evaluate(body, Scope { operands, base }))
}

fn Machine.begin(edit self, term: Term, scope: Scope) {
  match term {
    :variable(level) => match scope.operands[level] {
      :child_result(fold, outer, position, child) => {
        @fold(fold, scope.operands[..outer], position, child)
      }
      :tree(_) | :closure(_, _) => @stack.push(scope.operands[level])
    }
    :numeral(numeral) => @stack.push(:tree(values.number(numeral)))
    :lambda(_, _) | :record(_) => @stack.push(:closure(term, scope))
    :node(constructor, fields) => @schedule(fields.value, scope, :build(constructor))
    :call(name, arguments) => @schedule(arguments.value, scope, :call(name))
    :apply(function, arguments) => {
      @schedule(arguments.value, scope, :apply(arguments.size))
      @steps.push(:evaluate(function.value, scope))
    }
    :select(record, label) => @schedule([record.value], scope, :select(label))
    :fold(fold, subject) => @schedule([subject.value], scope, :fold(fold, scope))
    :named(number, value) => match @named.get(scope.base, number) {
      some(known) => @stack.push(:tree(known))
      none => @schedule([value.value], scope, :remember(scope.base, number))
    }
  }
}

// Arranges to evaluate some operands from left to right, and then to take a step with them.
fn Machine.schedule(edit self, operands: [Term], scope: Scope, take step: Step) {
  @steps.push(step)
  for operand in reverse operands { @steps.push(:evaluate(operand, scope)) }
}

// A deep pattern is a fold directly in a handler, again and again. Those are followed here, with
// one list of operands, since a scope for each would take the square of the depth.
fn Machine.fold(edit self, fold: Frozen<Fold>, outer: [Operand], position: Position, node: Value) {
  var bound = copy outer
  var body = @handle(fold, position, node, edit bound)
  while body is :fold(inner, :variable(level)) and copy bound[level] is :tree(subject) {
    body = @handle(inner, inner.over, subject, edit bound)
  }

  @enter(body, Frozen.of(bound))
}

// The fold's one rule: give a node's fields, and the results for its children, to its handler.
// Returns that handler's body.
fn Machine.handle(
  self,
  fold: Frozen<Fold>,
  position: Position,
  node: Value,
  edit bound: List<Operand>,
) -> Term {
  kinds = @schema.families[fold.family].kinds
  at = kinds.find_where(kind => kind.owner == position and kind.constructor == node.constructor())
    else panic("a fold stays in its family")

  fields = node.fields()
  outer = bound.size
  for field in fields { bound.push(:tree(field)) }
  for child in kinds[at].children {
    bound.push(:child_result(fold, outer, child.position, fields[child.field]))
  }

  fold.handlers[at].body
}

fn Machine.pop_trees(edit self, count: Size) -> List<Value> {
  pop(edit @stack, count).map(operand => {
    :tree(value) = operand else panic("a term of a data type evaluates to a tree")
    value
  })
}

fn pop(edit stack: List<Operand>, count: Size) -> List<Operand> {
  stack.split_off(stack.size - count)
}
