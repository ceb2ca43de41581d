// The names that `let`s give to values, in one equation.
import ./program { Expression }
import ./source { Offset, problem }
import ./syntax { Name }
import ./types { Type }

// All the uses of a name share its value, and its type while mistakes are looked for.
pub data Binding { expression: Expression, held: Type, at: Offset }

pub type Names {
  pub readonly in_scope: Map<Text, Binding> = Map(),
  unused: Map<Offset, Text> = Map(),
  pub readonly values: List<Expression> = [],  // by their numbers
}

pub fn Names.new() -> Names { Names {} }

// Whether the same names are in scope as before, and no number has been given again.
pub spec fn Names.extends(self, before: Names) -> Bool {
  before.values.is_prefix_of(@values)
    and every name: Text { @in_scope.get(name) == before.in_scope.get(name) }
}

pub spec fn Names.draw_on(self, values: [Expression]) -> Bool {
  every name: Text {
    if @in_scope.get(name) is some(binding) { binding.expression.draws_on(values) }
  }
}

// Puts a name in scope, and returns the binding that it hides.
pub fn Names.enter(edit self, name: Name, take value: Expression, held: Type) -> Binding? {
  // A name for a name is the same one, so that no chain of them is followed at each use.
  expression: Expression = if value is :named(_, _) {
    value
  } else {
    :named(@values.size, Frozen.of(value))
  }

  @values.push(expression)
  @unused[name.at] = name.text
  @in_scope.put(name.text, Binding { expression, held, at: name.at })
}

pub fn Names.leave(edit self, name: Str, take hidden: Binding?) {
  if hidden is some(binding) { @in_scope[name] = binding } else { @in_scope.swap_remove(name) }
}

pub fn Names.use(edit self, name: Str) -> Binding? {
  binding = try @in_scope.get(name)
  @unused.swap_remove(binding.at)
  binding
}

pub fn Names.check_used(self) {
  at = @unused.keys().min() else return
  fail problem(at, "the name `{@unused[at]}` is unused")
}
