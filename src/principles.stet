// Writes out a family of data types, with the fold and the induction principle of each.
import ./induction { Case }
import ./notation { applied, as_argument, fold_name, fresh, handler_name, indented }
import ./schema { ConstructorId, Family, Schema, TypeId }

pub fn sections(schema: Schema, family: Family) -> List<Text> {
  declarations: List<Text> = [family.types.map(id => declaration(schema, id)).join("\n")]
  folds = family.types.map(id => fold(schema, id))
  declarations + folds + family.types.map(id => principle(schema, id))
}

fn declaration(schema: Schema, id: TypeId) -> Text {
  alternatives = id.constructors.map(constructor => {
    applied(constructor.name, constructor.fields.map(field => field.name))
  })

  "data {id.name} = {alternatives.join(" | ")}"
}

// A fold's type, and then the rule by which the core computes it on each kind of node.
fn fold(schema: Schema, id: TypeId) -> Text {
  family = schema.family_of(id)
  signature = statement(
    fold_name(id.name),
    family.types.map(member => "({result_type(schema, member)} : Type)"),
    family.constructors.map(constructor => handler_type(schema, constructor)),
    "{id.name} -> {result_type(schema, id)}",
  )

  "{signature}\n{id.constructors.map(constructor => fold_rule(schema, constructor)).join("\n")}"
}

fn handler_type(schema: Schema, constructor: ConstructorId) -> Text {
  var parts = constructor.fields.map(field => "{field.name}")
  for child in schema.children(constructor) {
    parts.push(result_type(schema, constructor.fields[child]))
  }

  parts.push(result_type(schema, constructor.owner))
  "({handler_name(constructor.name)} : {parts.join(" -> ")})"
}

fn fold_rule(schema: Schema, constructor: ConstructorId) -> Text {
  fields = field_names(schema, constructor)
  results = schema.children(constructor).map(child => {
    as_argument(fold_call(schema, constructor.fields[child], fields[child]))
  })

  left = fold_call(schema, constructor.owner, applied(constructor.name, fields))
  "{left} = {applied(handler_name(constructor.name), fields + results)}"
}

fn fold_call(schema: Schema, id: TypeId, subject: Str) -> Text {
  handlers = schema.family_of(id).constructors.map(constructor => handler_name(constructor.name))
  "{applied(fold_name(id.name), handlers)} {as_argument(subject)}"
}

fn principle(schema: Schema, id: TypeId) -> Text {
  family = schema.family_of(id)
  statement(
    "{id.name}.induction",
    family.types.map(member => "({property(schema, member)} : {member.name} -> Prop)"),
    induction.cases(schema, id).map(case => induction_case(schema, case)),
    "forall (x : {id.name}), {property(schema, id)} x",
  )
}

fn induction_case(schema: Schema, case: Case) -> Text {
  constructor = case.constructor
  fields = field_names(schema, constructor)
  goal = "{property(schema, constructor.owner)} {as_argument(applied(constructor.name, fields))}"
  if fields.is_empty() { return goal }

  binders = List.filled_by(fields.size, at => "({fields[at]} : {constructor.fields[at].name})")
  hypotheses =
    case.hypotheses.map(each => "{property(schema, each.property)} {fields[each.field]} -> ")

  "(forall {binders.join(" ")}, {hypotheses.join("")}{goal})"
}

fn statement(name: Str, binders: [Text], premises: [Text], conclusion: Str) -> Text {
  body = "forall {binders.join(" ")},\n{premises.join(" ->\n")} ->\n{conclusion}"
  "{name} :\n{indented(body)}"
}

fn field_names(schema: Schema, constructor: ConstructorId) -> List<Text> {
  List.filled_by(constructor.fields.size, at => "x{at + 1}")
}

fn result_type(schema: Schema, id: TypeId) -> Text { variable_for(schema, "R", id) }

fn property(schema: Schema, id: TypeId) -> Text { variable_for(schema, "P", id) }

// Names a variable that each type of a family has one of, without hiding any of the user's names.
fn variable_for(schema: Schema, letter: Str, id: TypeId) -> Text {
  is_alone = schema.family_of(id).types.size == 1
  wanted = if is_alone { "{letter}" } else { "{letter}{schema.position_in_family(id) + 1}" }
  fresh(wanted, name => schema.has_name(name))
}
