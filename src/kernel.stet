// Stands in for the trusted core: it admits a definition only if that is well typed and calls only
// earlier ones. Such a definition always finishes, however it was made.
import ./core { Definition, EntryType, Fold, Parameter, Term, TermType, avoids }
import ./schema { Schema }
import ./types { Type }

pub type Rejection = redefined | unknown_function | unknown_variable | wrong_type | wrong_handlers

pub type Library { pub readonly definitions: Map<Text, Definition> }
  // A definition calls only those before it, so no chain of calls comes back to where it began.
  claim every at in 0..@definitions.size {
    every name: Text {
      @definitions.keys()[..at].has(name) or avoids(@definitions.values()[at].body, name)
    }
  }

pub fn Library.new() -> Library { Library { definitions: Map() } }

spec fn Library.defines_all_in(self, term: Term) -> Bool {
  every name: Text { @definitions.has(name) or avoids(term, name) }
}

pub fn Library.admit(edit self, schema: Schema, take definition: Definition) {
  if @definitions.has(definition.name) { fail Rejection.redefined }
  found = @type_of(schema, definition.body, types_of(definition.parameters))
  if found != :tree(definition.result) { fail Rejection.wrong_type }
  @definitions.put(copy definition.name, definition)
}

fn Library.type_of(self, schema: Schema, term: Term, scope: [TermType]) -> TermType {
  claim if succeeds { @defines_all_in(term) }

  match term {
    :variable(level) => scope.get(level) else fail Rejection.unknown_variable
    :numeral(numeral) => :tree(types.plain(numeral.naturals.zero.owner))
    :node(constructor, fields) => {
      @check_arguments(schema, fields, constructor.fields, scope)
      :tree(types.plain(constructor.owner))
    }
    :call(name, arguments) => {
      callee = @definitions.get(name) else fail Rejection.unknown_function
      @check_arguments(schema, arguments, callee.parameters.map(each => each.held), scope)
      :tree(callee.result)
    }
    :lambda(parameters, body) => {
      :tree(returned) =
        @type_of(schema, body, scope + types_of(parameters)) else fail Rejection.wrong_type

      :function(parameters.map(each => each.held), returned)
    }
    :apply(function, arguments) => {
      :function(wanted, returned) = @type_of(schema, function, scope) else fail Rejection.wrong_type
      @check_arguments(schema, arguments, wanted, scope)
      :tree(returned)
    }
    :record(entries) => :record(entries.map(entry => {
      EntryType { label: entry.label, held: @type_of(schema, entry.term, scope) }
    }))
    :select(record, label) => {
      :record(entries) = @type_of(schema, record, scope) else fail Rejection.wrong_type
      entry = entries.first_where(each => each.label == label) else fail Rejection.wrong_type
      entry.held
    }
    :fold(fold, subject) => {
      @check_handlers(schema, fold, scope)
      over = fold.family.types[fold.over]
      if @type_of(schema, subject, scope) != :tree(over) { fail Rejection.wrong_type }
      fold.results[fold.over]
    }
  }
}

fn Library.check_arguments(self, schema: Schema, terms: [Term], wanted: [Type], scope: [TermType]) {
  claim if succeeds {
    every term in terms { @defines_all_in(term) }
  }

  if terms.size != wanted.size { fail Rejection.wrong_type }
  for at, term in terms {
    if @type_of(schema, term, scope) != :tree(wanted[at]) { fail Rejection.wrong_type }
  }
}

fn Library.check_handlers(self, schema: Schema, fold: Fold, scope: [TermType]) {
  claim if succeeds {
    every handler in fold.handlers { @defines_all_in(handler.body) }
  }

  family = schema.families[fold.family]
  if fold.results.size != family.types.size or fold.handlers.size != family.kinds.size {
    fail Rejection.wrong_handlers
  }

  for at, handler in fold.handlers {
    kind = family.kinds[at]
    bound = kind.fields.map(field => TermType.tree(field))
      + kind.children.map(child => fold.results[child.position])

    if handler.names.size != bound.size { fail Rejection.wrong_handlers }
    wanted = fold.results[kind.owner]
    if @type_of(schema, handler.body, scope + bound) != wanted { fail Rejection.wrong_type }
  }
}

fn types_of(parameters: [Parameter]) -> List<TermType> {
  parameters.map(each => TermType.tree(each.held))
}
