// Writes out a family of data types, with the fold and the induction principle of each.
import ./families { Family, Kind, Position }
import ./induction { Case }
import ./notation { applied, as_argument, fold_name, fresh, indented, name_in_family, type_binder }
import ./schema { Schema, TypeId }
import ./types { Type }

pub fn sections(schema: Schema, family: Family) -> List<Text> {
  proved require schema.families.has(family)

  writer = Writer { schema, family }
  declarations: List<Text> = [family.declared.map(id => writer.declaration(id)).join("\n")]
  handlers = family.kinds.map(kind => writer.handler_type(kind))
  cases = induction.cases(schema, family).map(case => writer.induction_case(case))
  declarations
    + List.filled_by(family.types.size, position => writer.fold(position, handlers))
    + List.filled_by(family.types.size, position => writer.principle(position, cases))
}

type Writer { schema: read Schema, family: read Family }

fn Writer.declaration(self, id: TypeId) -> Text {
  alternatives = id.constructors.map(constructor => {
    applied(constructor.name, constructor.fields.map(field => as_argument(@written(field))))
  })

  "data {applied(id.name, id.parameters)} = {alternatives.join(" | ")}"
}

// A fold's type, and then the rule by which the core computes it on each kind of node.
fn Writer.fold(self, position: Position, handlers: [Text]) -> Text {
  signature = @statement(
    fold_name(@schema, @family, position),
    List.filled_by(@family.types.size, each => type_binder(@result_type(each))),
    handlers,
    "{@type_at(position)} -> {@result_type(position)}",
  )

  rules = @family.kinds.filter_map(kind => {
    if kind.owner == position { @fold_rule(kind) } else { none }
  })

  "{signature}\n{rules.join("\n")}"
}

fn Writer.handler_type(self, kind: Kind) -> Text {
  var parts = kind.fields.map(field => @written(field))
  for child in kind.children { parts.push(@result_type(child.position)) }
  parts.push(@result_type(kind.owner))
  "({kind.handler_name} : {parts.join(" -> ")})"
}

fn Writer.fold_rule(self, kind: Kind) -> Text {
  fields = @field_names(kind)
  results = kind.children.map(child => as_argument(@fold_call(child.position, fields[child.field])))
  left = @fold_call(kind.owner, applied(kind.constructor.name, fields))
  "{left} = {applied(kind.handler_name, fields + results)}"
}

fn Writer.fold_call(self, position: Position, subject: Str) -> Text {
  handlers = @family.kinds.map(kind => kind.handler_name)
  "{applied(fold_name(@schema, @family, position), handlers)} {as_argument(subject)}"
}

fn Writer.principle(self, position: Position, cases: [Text]) -> Text {
  value = @value_name("x")
  @statement(
    name_in_family(@schema, @family, position, "induction"),
    List.filled_by(@family.types.size, each => "({@property(each)} : {@type_at(each)} -> Prop)"),
    cases,
    "forall ({value} : {@type_at(position)}), {@property(position)} {value}",
  )
}

fn Writer.induction_case(self, case: Case) -> Text {
  kind = case.kind
  fields = @field_names(kind)
  goal = "{@property(kind.owner)} {as_argument(applied(kind.constructor.name, fields))}"
  if fields.is_empty() { return goal }

  binders = List.filled_by(fields.size, at => "({fields[at]} : {@written(kind.fields[at])})")
  hypotheses = case.hypotheses.map(each => "{@property(each.property)} {fields[each.field]} -> ")
  "(forall {binders.join(" ")}, {hypotheses.join("")}{goal})"
}

fn Writer.statement(self, name: Str, binders: [Text], premises: [Text], conclusion: Str) -> Text {
  all = @family.parameters.map(parameter => type_binder(parameter)) + binders
  body = "forall {all.join(" ")},\n{premises.join(" ->\n")} ->\n{conclusion}"
  "{name} :\n{indented(body)}"
}

fn Writer.field_names(self, kind: Kind) -> List<Text> {
  List.filled_by(kind.fields.size, at => @value_name("x{at + 1}"))
}

fn Writer.value_name(self, wanted: Str) -> Text {
  fresh(wanted, name => @family.parameters.has(name))
}

fn Writer.written(self, held: Type) -> Text { held.written(@schema, @family.parameters) }

fn Writer.type_at(self, position: Position) -> Text { @written(@family.types[position]) }

fn Writer.result_type(self, position: Position) -> Text { @variable_for("R", position) }

fn Writer.property(self, position: Position) -> Text { @variable_for("P", position) }

// Names a variable that each type of a family has one of, without hiding any of the user's names.
fn Writer.variable_for(self, letter: Str, position: Position) -> Text {
  wanted = if @family.types.size == 1 { "{letter}" } else { "{letter}{position + 1}" }
  fresh(wanted, name => @schema.has_name(name))
}
