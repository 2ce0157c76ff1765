// Splits a formula into its numbers, names and signs.
import scan
import unicode
import ./names { standard_spelling }
import ./tree { Function, Operator }

pub type Kind =
  | number(F64)
  | pi
  | name(Text)
  | function(Function)
  | operator(Operator)
  | superscript(F64)
  | open
  | close
  | equals
  | stray

// `start` and `end` are offsets in bytes.
pub data Token { kind: Kind, start: Size, end: Size }

const digits = ascii_set("0123456789")
const digits_and_point = ascii_set("0123456789.")

// This never fails, so a formula that's half typed still has names. What can't be read is a stray.
pub fn split(text: Str) -> List<Token> {
  var input = scan.new(text), tokens = List<Token>()
  loop {
    _ = input.eat_chars_while(c => c.is_space() or c is '\u{a0}' | '\u{2009}')
    start = input.offset()
    first = input.peek() else return tokens
    kind = read_kind(edit input, first)
    tokens.push(Token { kind, start, end: input.offset() })
  }
}

fn read_kind(edit input: scan.Scanner, first: Char) -> Kind {
  if first is '0'..='9' | '.' { return read_number(edit input) }
  if lowered(first) is not none { return read_superscript(edit input) }
  if input.eat("π") { return :pi }
  if unicode.is_letter(first) { return read_word(edit input) }
  if input.eat("**") { return :operator(:power) }
  _ = input.eat("{first}")
  sign(first)
}

fn read_number(edit input: scan.Scanner) -> Kind {
  start = input.offset()
  input.skip_while(digits_and_point)

  // The e of 2e3 belongs to the number, but that of 2e is a name.
  var ahead = input
  if ahead.eat("e") or ahead.eat("E") {
    _ = ahead.eat("-") or ahead.eat("−") or ahead.eat("+")
    if ahead.eat_while(digits) != "" { input = ahead }
  }

  number = input.text_since(start).replace("−", "-").to_float() else return :stray
  :number(number)
}

fn read_superscript(edit input: scan.Scanner) -> Kind {
  exponent = read_raised(edit input).to_float() else return :stray
  :superscript(exponent)
}

// The π of rπ is a factor, but that of r_π belongs to the name.
fn read_word(edit input: scan.Scanner) -> Kind {
  start = input.offset()
  _ = input.eat_chars_while(c => is_in_a_name(c) and c is not 'π' | '_')
  if input.eat("_") { _ = input.eat_chars_while(is_in_a_name) }
  word = input.text_since(start)
  if Function.from_name(word) is some(function) { return :function(function) }
  name = standard_spelling(word)
  if name == "π" { :pi } else { :name(name) }
}

fn is_in_a_name(c: Char) -> Bool { unicode.is_letter(c) or c is '0'..='9' | '_' }

table sign(c: Char) -> Kind {
  '+'                      => :operator(:add)
  '-' or '−' or '–'        => :operator(:subtract)
  '*' or '×' or '·' or '⋅' => :operator(:multiply)
  '/' or '÷'               => :operator(:divide)
  '^'                      => :operator(:power)
  '√'                      => :function(:sqrt)
  '('                      => :open
  ')'                      => :close
  '='                      => :equals
  else                     => :stray
}

// Reads any raised digits that come next, and gives them as plain ones, so ⁻¹² is -12.
pub fn read_raised(edit input: scan.Scanner) -> Text {
  var plain = ""
  while input.peek() is some(raised) and lowered(raised) is some(c) {
    _ = input.eat("{raised}")
    plain.push_char(c)
  }

  plain
}

pub fn lowered(raised: Char) -> Char? {
  position = try ['⁰', '¹', '²', '³', '⁴', '⁵', '⁶', '⁷', '⁸', '⁹', '⁻'].find(raised)
  Char("0123456789-"[position])
}

// Every name that was typed, in order, and as often as it was.
pub spec fn names_in(tokens: [Token]) -> [Text] {
  tokens.flat_map(token => if token.kind is :name(name) { [name] } else { [] })
}

pub proof fn no_more_names_than_tokens(tokens: [Token]) {
  claim names_in(tokens).size <= tokens.size

  if tokens.size > 0 { no_more_names_than_tokens(tokens[1..]) }
}
