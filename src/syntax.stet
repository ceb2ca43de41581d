// Parses the input into declarations. Names mean nothing yet.
import ./source { Offset, Problem, problem }
import ./tokens { Kind, Token }

pub data Name { text: Text, at: Offset }

// A pattern or an expression. Both are written as a head, followed by its arguments. A `let` has
// none.
pub data Phrase { head: Head, arguments: List<Phrase> = [], at: Offset }
pub type Head = name(Text) | constructor(Text) | number(Int) | wildcard | let(Box<Let>)
pub data Let { name: Name, stands_for: Phrase, body: Phrase }

// A type's name with its arguments, or a type variable.
pub data TypePhrase { name: Name, is_variable: Bool = false, arguments: List<TypePhrase> = [] }

pub data DataDeclaration { name: Name, parameters: List<Name>, alternatives: List<Alternative> }
pub data Alternative { name: Name, fields: List<TypePhrase> }
pub data Signature { name: Name, parameters: List<TypePhrase>, result: TypePhrase }
pub data Equation { name: Name, patterns: List<Phrase>, body: Phrase }

pub data File {
  types: List<DataDeclaration> = [],
  signatures: List<Signature> = [],
  equations: List<Equation> = [],
  examples: List<Phrase> = [],
}

// Numbers the variables that aren't in `found` yet, in order of first appearance.
pub fn TypePhrase.add_variables(self, edit found: Map<Text, Size>) {
  if @is_variable and not found.has(@name.text) { found.put(@name.text, found.size) }
  for argument in @arguments { argument.add_variables(edit found) }
}

pub fn Phrase.first_let(self) -> Offset? {
  if @head is :let(_) { return @at }
  for argument in @arguments {
    if argument.first_let() is some(at) { return at }
  }

  none
}

pub fn parse(text: Str) -> File {
  var parser = Parser { tokens: tokens.split(text) }, file = File {}
  while parser.position < parser.tokens.size { parser.declaration(edit file) }
  file
}

// Only `declaration` moves past an `end`, so inside a declaration there's always a next token.
type Parser { tokens: List<Token>, position: Size = 0 }

fn Parser.declaration(edit self, edit file: File) {
  if @eat("data") {
    file.types.push(@data_declaration())
  } else if @eat("example") {
    file.examples.push(@phrase())
  } else {
    name = @name(:lower_name, "`data`, `example` or a function's name")
    if @eat(":") {
      file.signatures.push(@signature(name))
    } else {
      file.equations.push(@equation(name))
    }
  }

  if @next().kind != :end { fail @unexpected("the end of the declaration") }
  @position += 1
}

fn Parser.data_declaration(edit self) -> DataDeclaration {
  name = @type_name()
  var parameters = List<Name>()
  while @next().kind == :lower_name { parameters.push(@name(:lower_name, "a parameter")) }
  @expect_symbol("=")
  var alternatives: List<Alternative> = [@alternative()]
  while @eat("|") { alternatives.push(@alternative()) }
  DataDeclaration { name, parameters, alternatives }
}

fn Parser.alternative(edit self) -> Alternative {
  name = @name(:upper_name, "a constructor's capitalized name")
  Alternative { name, fields: @type_arguments() }
}

fn Parser.signature(edit self, name: Name) -> Signature {
  var parameters = List<TypePhrase>(), last = @type_phrase()
  while @eat("->") {
    parameters.push(last)
    last = @type_phrase()
  }

  Signature { name, parameters, result: last }
}

fn Parser.equation(edit self, name: Name) -> Equation {
  var patterns = List<Phrase>()
  while starts_atom(@next()) { patterns.push(@atom()) }
  @expect_symbol("=")
  Equation { name, patterns, body: @phrase() }
}

// `let` and `in` are ordinary names too. So `in` only ends a phrase that ends a `let`'s value.
fn Parser.phrase(edit self, ends_value: Bool = false) -> Phrase {
  if @is_at_let() { return @let_phrase(ends_value) }
  if @next().kind is not :lower_name | :upper_name { return @atom() }
  var phrase = @atom()
  while starts_atom(@next()) and not (ends_value and @next().text == "in") {
    if @is_at_let() {
      fail problem(@next().at, "a `let` needs parentheses to be an argument")
    }

    phrase.arguments.push(@atom())
  }

  if phrase.head is :name("let") and @next().text == "=" {
    fail problem(phrase.at, "a `let` needs one name, written like a variable, with no arguments")
  }

  phrase
}

// No other phrase has an `=` in it.
fn Parser.is_at_let(self) -> Bool {
  @next().text == "let"
    and @tokens[@position + 1].kind == :lower_name
    and @tokens[@position + 2].text == "="
}

fn Parser.let_phrase(edit self, ends_value: Bool) -> Phrase {
  at = @next().at
  @expect_symbol("let")
  name = @name(:lower_name, "a name")
  @expect_symbol("=")
  stands_for = @phrase(ends_value: true)
  @expect_symbol("in")
  Phrase { head: :let(Box.of(Let { name, stands_for, body: @phrase(ends_value) })), at }
}

fn starts_atom(token: Token) -> Bool {
  token.kind is :lower_name | :upper_name | :number or token.text is "(" | "_"
}

fn Parser.atom(edit self) -> Phrase {
  if @eat("(") {
    inner = @phrase()
    @expect_symbol(")")
    return inner
  }

  Token { kind, text, at } = @next()
  head: Head = match kind {
    :lower_name => :name(text)
    :upper_name => :constructor(text)
    :number => :number(text.to_int() else fail problem(at, "this number is too large"))
    :symbol if text == "_" => :wildcard
    :symbol | :end => fail @unexpected("a name, a number or `(`")
  }

  @position += 1
  Phrase { head, at }
}

fn Parser.type_phrase(edit self) -> TypePhrase {
  if @next().kind != :upper_name { return @type_atom() }
  name = @type_name()
  TypePhrase { name, arguments: @type_arguments() }
}

fn Parser.type_arguments(edit self) -> List<TypePhrase> {
  var arguments = List<TypePhrase>()
  while @next().kind is :lower_name | :upper_name or @next().text == "(" {
    arguments.push(@type_atom())
  }

  arguments
}

fn Parser.type_atom(edit self) -> TypePhrase {
  if @eat("(") {
    inner = @type_phrase()
    @expect_symbol(")")
    return inner
  }

  is_variable = @next().kind == :lower_name
  TypePhrase {
    name: @name(if is_variable { :lower_name } else { :upper_name }, "a type"),
    is_variable,
  }
}

fn Parser.type_name(edit self) -> Name { @name(:upper_name, "a type's capitalized name") }

fn Parser.name(edit self, kind: Kind, wanted: Str) -> Name {
  if @next().kind != kind { fail @unexpected(wanted) }
  name = Name { text: @next().text, at: @next().at }
  @position += 1
  name
}

fn Parser.next(self) -> read Token { @tokens[@position] }

fn Parser.eat(edit self, symbol: Str) -> Bool {
  if @next().text != symbol { return false }
  @position += 1
  true
}

fn Parser.expect_symbol(edit self, symbol: Str) {
  if not @eat(symbol) { fail @unexpected("`{symbol}`") }
}

fn Parser.unexpected(self, wanted: Str) -> Problem {
  token = @next()
  found = if token.kind == :end { "the end of the declaration" } else { "`{token.text}`" }
  problem(token.at, "expected {wanted}, but found {found}")
}
