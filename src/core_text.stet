// Writes out a core definition.
import ./core { Definition, Entry, Fold, Parameter, Term }
import ./kernel { Library }
import ./notation { fold_name, fresh, function_type }
import ./schema { Schema }

pub fn of(schema: Schema, library: Library, definition: Definition) -> Text {
  types = definition.parameters.map(parameter => parameter.held) + [definition.result]
  signature = "{definition.name} : {function_type(schema, definition.variables, types)}"
  var printer = Printer { schema, library, text: "{signature}\n{definition.name} =" }
  printer.body(names_of(definition.parameters), definition.body)
  printer.text
}

type Printer {
  schema: read Schema,
  library: read Library,
  text: Text,
  scope: List<Text> = [],  // the name of each level
  indent: Size = 0,
}

// Writes what follows an `=`, a `:=` or a `=>`: a term, under a `fun` if it binds any names.
fn Printer.body(edit self, names: [Text], term: Term) {
  if not names.is_empty() {
    @text.add(" ")
    @lambda(names, term)
  } else if starts_with_fold(term) {
    @indent += 1
    @new_line()
    @term(term)
    @indent -= 1
  } else {
    @text.add(" ")
    @term(term)
  }
}

// A variable never hides another, or a function, so each name means what its term did.
fn Printer.lambda(edit self, names: [Text], body: Term) {
  outer = @scope.size
  for wanted in names {
    name =
      fresh(wanted, each => each != "_" and (@scope.has(each) or @library.definitions.has(each)))
    @scope.push(name)
  }

  @text.add("fun {@scope[outer..].join(" ")} =>")
  @body([], body)
  @scope.truncate(outer)
}

fn Printer.term(edit self, term: Term) {
  match term {
    :variable(level) => @text.add(@scope[level])
    :numeral(numeral) => @text.add_int(numeral.count)
    :node(constructor, fields) => {
      @text.add(@schema.constructors[constructor].name)
      @arguments(fields)
    }
    :call(name, arguments) => {
      @text.add(name)
      @arguments(arguments)
    }
    :lambda(parameters, body) => @lambda(names_of(parameters), body)
    :apply(function, arguments) => {
      if function is :fold(_, _) { @term(function) } else { @atom(function) }
      @arguments(arguments)
    }
    :record(entries) => @record(entries)
    :select(record, label) => {
      @atom(record)
      @text.add(".{label}")
    }
    :fold(fold, subject) => @fold(fold, subject)
    :named(_, inner) => @term(inner)
  }
}

fn Printer.arguments(edit self, arguments: [Term]) {
  for argument in arguments {
    @text.add(" ")
    @atom(argument)
  }
}

fn Printer.atom(edit self, term: Term) {
  if is_atom(term) { return @term(term) }
  @text.add("(")
  @term(term)
  @text.add(")")
}

fn Printer.record(edit self, entries: [Entry]) {
  @text.add("\{")
  @indent += 1
  for at, entry in entries {
    @new_line()
    @text.add("{entry.label} :=")
    @body([], entry.term)
    @text.add(if at + 1 < entries.size { "," } else { " " })
  }

  @indent -= 1
  @text.add("}")
}

fn Printer.fold(edit self, fold: Fold, subject: Term) {
  family = @schema.families[fold.family]
  @text.add(fold_name(@schema, family, fold.over))
  @indent += 1
  for at, handler in fold.handlers {
    @new_line()
    @text.add("({family.kinds[at].handler_name} :=")
    @body(handler.names, handler.body)
    @text.add(")")
  }

  @new_line()
  @atom(subject)
  @indent -= 1
}

fn Printer.new_line(edit self) { @text.add("\n{"  ".repeat(@indent)}") }

fn is_atom(term: Term) -> Bool {
  match term {
    :variable(_) | :numeral(_) | :record(_) | :select(_, _) => true
    :node(_, arguments) | :call(_, arguments) => arguments.is_empty()
    :lambda(_, _) | :apply(_, _) | :fold(_, _) => false
    :named(_, inner) => is_atom(inner)
  }
}

fn starts_with_fold(term: Term) -> Bool {
  match term {
    :fold(_, _) => true
    :apply(head, _) | :select(head, _) => starts_with_fold(head)
    else => false
  }
}

fn names_of(parameters: [Parameter]) -> List<Text> { parameters.map(each => each.name) }
