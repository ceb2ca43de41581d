// A small untyped evaluator that shares no code with the program. It reads both the input and the
// printed output, and knows nothing of folds but the rules that are printed for them.

type Code =
  | word(Text)
  | apply(Frozen<Code>, Frozen<Code>)
  | lambda(Text, Frozen<Code>)
  | record(List<(Text, Code)>)
  | select(Frozen<Code>, Text)

data Rule { patterns: List<Code>, body: Code }
data Thunk { code: Code, scope: Frozen<Map<Text, Thunk>> }

// A constructor with its fields, or a record with its entries.
data Head { name: Text, parts: List<(Text, Thunk)> }

pub type Reference { rules: Frozen<Map<Text, List<Rule>>>, fuel: Int = 0 }
pub data OutOfFuel {}

pub fn Reference.new(text: Str) -> Reference {
  var rules = Map<Text, List<Rule>>()
  joined = text.replace("\n ", " ")
  for line in joined.lines() {
    if line.is_empty() or line.starts_with("--") or line.contains(" : ") { continue }
    if line.starts_with("data ") or line.starts_with("example ") { continue }
    (left, some(right)) = line.cut_text(" = ") else panic("any other line is an equation")
    (name, patterns) = spine(parse(left))
    rules.get_or_insert(name, []).push(Rule { patterns, body: parse(right) })
  }

  Reference { rules: Frozen.of(rules) }
}

// Evaluates an expression in at most `fuel` steps. `Z` and `S` are taken to be the naturals.
pub fn Reference.value_of(edit self, expression: Str, fuel: Int) -> Text {
  @fuel = fuel
  @written(closed(parse(expression)))
}

fn Reference.written(edit self, thunk: Thunk) -> Text {
  head = @head(thunk, [])
  var text = copy head.name
  for (_, field) in head.parts {
    inner = @written(field)
    if head.name == "S" {
      return "{(inner.to_int() else panic("S holds a number")) + 1}"
    }

    text.add(if inner.has(' ') { " ({inner})" } else { " {inner}" })
  }

  if text == "Z" { "0" } else { text }
}

fn Reference.head(edit self, thunk: Thunk, arguments: [Thunk]) -> Head {
  @fuel -= 1
  if @fuel < 0 { fail OutOfFuel {} }
  scope = thunk.scope
  match thunk.code {
    :word(word) => {
      bound = scope.get(word) else return @global(word, arguments)
      @head(bound, arguments)
    }
    :apply(function, argument) => {
      first: List<Thunk> = [Thunk { code: argument.value, scope }]
      @head(Thunk { code: function.value, scope }, first + arguments)
    }
    :lambda(name, body) => {
      var inner = copy scope.value
      inner[name] = arguments[0]
      @head(Thunk { code: body.value, scope: Frozen.of(inner) }, arguments[1..])
    }
    :record(entries) => {
      Head { name: "", parts: entries.map(((label, code)) => (label, Thunk { code, scope })) }
    }
    :select(record, label) => {
      whole = @head(Thunk { code: record.value, scope }, [])
      entry = whole.parts.first_where(part => part.0 == label) else panic("no such entry")
      @head(entry.1, arguments)
    }
  }
}

fn Reference.global(edit self, word: Str, arguments: [Thunk]) -> Head {
  all = copy @rules
  rules = all.get(word) else return Head { name: word, parts: arguments.map(each => ("", each)) }
  for rule in rules {
    var scope = Map<Text, Thunk>()
    if @matches(rule.patterns, arguments, edit scope) {
      body = Thunk { code: rule.body, scope: Frozen.of(scope) }
      return @head(body, arguments[rule.patterns.size..])
    }
  }

  panic("no rule matches")
}

fn Reference.matches(
  edit self,
  patterns: [Code],
  thunks: [Thunk],
  edit scope: Map<Text, Thunk>,
) -> Bool {
  for at, pattern in patterns {
    (name, fields) = spine(pattern)
    if name[0] is not 'A'..='Z' {
      scope[name] = thunks[at]
      continue
    }

    head = @head(thunks[at], [])
    if head.name != name { return false }
    if not @matches(fields, head.parts.map(part => part.1), edit scope) { return false }
  }

  true
}

fn closed(code: Code) -> Thunk { Thunk { code, scope: Frozen.of(Map()) } }

fn spine(code: Code) -> (Text, List<Code>) {
  if code is :word(name) { return (name, []) }
  :apply(function, last) = code else panic("a pattern is a name and its arguments")
  (name, arguments) = spine(function)
  (name, arguments + [last.value])
}

fn parse(text: Str) -> Code {
  var spaced = text.replace(".", " .").replace(" .fold", ".fold")
  for mark in ["(", ")", "\{", "}", ","] { spaced = spaced.replace(mark, " {mark} ") }
  var words = Words { left: spaced.words().map(word => "{word}").reversed() }
  code = words.expression()
  if not words.left.is_empty() { panic("something follows the expression") }
  code
}

// Writes a number out as its tree, and leaves any other word alone.
fn expanded(word: Str) -> Code {
  count = word.to_int() else return :word(word)
  if count == 0 { return :word("Z") }
  :apply(Frozen.of(:word("S")), Frozen.of(expanded("{count - 1}")))
}

type Words { left: List<Text> }

fn Words.peek(self) -> Str { @left.last() else "" }
fn Words.next(edit self) -> Text { @left.pop() else panic("the text ends too soon") }

fn Words.eat(edit self, word: Str) -> Bool { @peek() == word and @next() == word }

fn Words.expression(edit self) -> Code {
  if @eat("fun") { return @lambda() }
  var code = @atom()
  if @eat(":=") { return @expression() }  // A handler's name is only a label.
  while @peek() is not "" | ")" | "}" | "," { code = :apply(Frozen.of(code), Frozen.of(@atom())) }
  code
}

fn Words.lambda(edit self) -> Code {
  if @eat("=>") { return @expression() }
  name = @next()
  :lambda(name, Frozen.of(@lambda()))
}

fn Words.atom(edit self) -> Code {
  first = @next()
  code = if first == "(" {
    @expression()
  } else if first == "\{" {
    @record()
  } else {
    expanded(first)
  }

  if first == "(" and not @eat(")") { panic("a parenthesis isn't closed") }
  if @peek().starts_with(".") { :select(Frozen.of(code), @next()[1..]) } else { code }
}

fn Words.record(edit self) -> Code {
  var entries = List<(Text, Code)>()
  while not @eat("}") {
    label = @next()
    if not @eat(":=") { panic("a label has no entry") }
    entries.push((label, @expression()))
    _ = @eat(",")
  }

  :record(entries)
}
