// Stands in for the trusted core: it admits a definition only if that is well typed and calls only
// earlier ones. Such a definition always finishes, however it was made.
import ./core { Definition, EntryType, Fold, Parameter, Term, TermType, avoids }
import ./schema { Schema }
import ./types { Type, instances }
import ./unifier { Unifier }

pub type Rejection = redefined | unknown_function | unknown_variable | wrong_type | wrong_handlers

pub type Library { pub readonly definitions: Map<Text, Definition> }
  // A definition calls only those before it, so no chain of calls comes back to where it began.
  claim every at in 0..@definitions.size {
    every name: Text {
      @definitions.keys()[..at].has(name) or avoids(@definitions.values()[at].body, name)
    }
  }

pub fn Library.new() -> Library { Library { definitions: Map() } }

spec fn Library.defines_all_in(self, term: Term) -> Bool {
  every name: Text { @definitions.has(name) or avoids(term, name) }
}

pub fn Library.admit(edit self, schema: Schema, take definition: Definition) {
  if @definitions.has(definition.name) { fail Rejection.redefined }
  @check(schema, definition)
  @definitions.put(copy definition.name, definition)
}

// Types aren't passed as arguments, so those at each call, node and fold are inferred.
fn Library.check(self, schema: Schema, definition: Definition) {
  claim if succeeds { @defines_all_in(definition.body) }

  var unifier = Unifier(definition.variables.size)
  found = @type_of(schema, definition.body, types_of(definition.parameters), edit unifier)
  check_same(found, :tree(definition.result), edit unifier)
  if unifier.solution() is none { fail Rejection.wrong_type }
}

fn Library.type_of(
  self,
  schema: Schema,
  term: Term,
  scope: [TermType],
  edit unifier: Unifier,
) -> TermType {
  claim if succeeds { @defines_all_in(term) }

  match term {
    :variable(level) => scope.get(level) else fail Rejection.unknown_variable
    :numeral(numeral) => :tree(types.plain(numeral.naturals.zero.owner))
    :node(constructor, fields) => {
      instance = unifier.fresh(constructor.owner.parameters.size)
      @check_arguments(schema, fields, instances(constructor.fields, instance), scope, edit unifier)
      :tree(:applied(constructor.owner, Frozen.of(instance)))
    }
    :call(name, arguments) => {
      callee = @definitions.get(name) else fail Rejection.unknown_function
      instance = unifier.fresh(callee.variables.size)
      wanted = callee.parameters.map(each => each.held.instance(instance))
      @check_arguments(schema, arguments, wanted, scope, edit unifier)
      :tree(callee.result.instance(instance))
    }
    :lambda(parameters, body) => {
      :tree(returned) = @type_of(schema, body, scope + types_of(parameters), edit unifier)
        else fail Rejection.wrong_type

      :function(parameters.map(each => each.held), returned)
    }
    :apply(function, arguments) => {
      :function(wanted, returned) =
        @type_of(schema, function, scope, edit unifier) else fail Rejection.wrong_type

      @check_arguments(schema, arguments, wanted, scope, edit unifier)
      :tree(returned)
    }
    :record(entries) => :record(Frozen.of(entries.map(entry => {
      EntryType { label: entry.label, held: @type_of(schema, entry.term, scope, edit unifier) }
    })))
    :select(record, label) => {
      :record(entries) =
        @type_of(schema, record, scope, edit unifier) else fail Rejection.wrong_type
      entry = entries.first_where(each => each.label == label) else fail Rejection.wrong_type
      entry.held
    }
    :fold(fold, subject) => {
      instance = unifier.fresh(fold.family.parameters.size)
      over = fold.family.types[fold.over].instance(instance)
      check_same(@type_of(schema, subject, scope, edit unifier), :tree(over), edit unifier)
      @check_handlers(schema, fold, instance, scope, edit unifier)
      fold.results[fold.over]
    }
    :named(_, inner) => @type_of(schema, inner, scope, edit unifier)
  }
}

fn Library.check_arguments(
  self,
  schema: Schema,
  terms: [Term],
  wanted: [Type],
  scope: [TermType],
  edit unifier: Unifier,
) {
  claim if succeeds {
    every term in terms { @defines_all_in(term) }
  }

  if terms.size != wanted.size { fail Rejection.wrong_type }
  for at, term in terms {
    // Skipping a name here keeps a chain of them from taking twice the stack.
    argument = if term is :named(_, inner) { inner.value } else { term }
    check_same(@type_of(schema, argument, scope, edit unifier), :tree(wanted[at]), edit unifier)
  }
}

// `instance` has a type for each of the family's parameters.
fn Library.check_handlers(
  self,
  schema: Schema,
  fold: Fold,
  instance: [Type],
  scope: [TermType],
  edit unifier: Unifier,
) {
  claim if succeeds {
    every handler in fold.handlers { @defines_all_in(handler.body) }
  }

  family = schema.families[fold.family]
  if fold.results.size != family.types.size or fold.handlers.size != family.kinds.size {
    fail Rejection.wrong_handlers
  }

  for at, handler in fold.handlers {
    kind = family.kinds[at]
    if handler.names.size != kind.fields.size + kind.children.size { fail Rejection.wrong_handlers }

    // A field's type can be long, and one that's named `_` can't be used, so it needs none.
    var bound = List<TermType>()
    for field, held in kind.fields {
      bound.push(
        if handler.names[field] == "_" {
          :record(Frozen.of([]))
        } else {
          :tree(held.instance(instance))
        }
      )
    }

    for child in kind.children { bound.push(fold.results[child.position]) }
    found = @type_of(schema, handler.body, scope + bound, edit unifier)
    check_same(found, fold.results[kind.owner], edit unifier)
  }
}

fn check_same(found: TermType, wanted: TermType, edit unifier: Unifier) {
  if found == wanted { return }
  match (found, wanted) {
    (:tree(one), :tree(other)) => if not unifier.unify(one, other) { fail Rejection.wrong_type }
    (:function(parameters, one), :function(others, other)) if parameters == others => {
      check_same(:tree(one), :tree(other), edit unifier)
    }
    (:record(entries), :record(others)) if entries.size == others.size => for at, entry in entries {
      if entry.label != others[at].label { fail Rejection.wrong_type }
      check_same(entry.held, others[at].held, edit unifier)
    }
    else => fail Rejection.wrong_type
  }
}

fn types_of(parameters: [Parameter]) -> List<TermType> {
  parameters.map(each => TermType.tree(each.held))
}
