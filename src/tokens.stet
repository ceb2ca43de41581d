// Splits the input into tokens.
import scan
import ./source { Offset, problem }

// An `end` follows each declaration. A declaration starts in a line's first column, and goes on
// over the indented lines below it.
pub type Kind = lower_name | upper_name | number | symbol | end

pub data Token { kind: Kind, text: Text, at: Offset }

const word_bytes = ascii_set_where(c => c is 'a'..='z' | 'A'..='Z' | '0'..='9' | '_' | '\'')
const symbols: List<Text> = ["->", "=", "|", ":", "(", ")"]

// `fun` and `forall` are reserved because the output uses them.
const reserved_words: List<Text> = ["_", "data", "example", "fun", "forall"]

pub fn split(text: Str) -> List<Token> {
  var input = scan.new(text, scan.Comments { line: "--" }), tokens = List<Token>()
  while input.skip_to_token() is not none {
    at = input.offset()
    if at == 0 or text[at - 1] == '\n' { end_declaration(edit tokens) }
    tokens.push(read_token(edit input))
  }

  end_declaration(edit tokens)
  tokens
}

fn end_declaration(edit tokens: List<Token>) {
  last = tokens.last() else return
  tokens.push(Token { kind: :end, text: "", at: last.at + last.text.size })
}

fn read_token(edit input: scan.Scanner) -> Token {
  at = input.offset()
  for symbol in symbols {
    if input.eat(symbol) { return Token { kind: :symbol, text: symbol, at } }
  }

  word = input.eat_while(word_bytes)
  if word.is_empty() {
    fail problem(at, "this character isn't allowed outside a comment")
  }

  kind = kind_of(word) else fail problem(at, "`{word}` isn't a name: a name starts with a letter")
  Token { kind, text: word, at }
}

fn kind_of(word: Str) -> Kind? {
  if reserved_words.has(word) { return :symbol }
  match word[0] {
    'a'..='z' => :lower_name
    'A'..='Z' => :upper_name
    else => if word.bytes.all(byte => byte.is_digit()) { :number } else { none }
  }
}
