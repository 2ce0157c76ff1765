// Reads a formula by recursive descent, and explains what it can't read.
import ./names { Names, with_letters_for_signs }
import ./tokens { Kind, Token, names_in }
import ./tree { Expression, Formula, Operator }

// Everything that walks a formula is recursive, so its size is limited to what the stack can hold.
const max_tokens = 400

// The simulation's work grows as the square of this, and a shared link mustn't freeze the page.
const max_measurements = 40

// The part of the text that's at fault is from byte `start` up to `end`, and may be empty.
pub data Mistake { message: Text, start: Size, end: Size }

type Parser { text: Str, tokens: List<Token>, at: Size = 0, names: Names = Names() }
  claim @at <= @tokens.size

pub fn parse(text: Str) -> Formula fails Mistake {
  spec all = tokens.split(text)
  spec typed = names_in(right_side(all))

  // Each name that's typed becomes one use of the measurement that has that name.
  claim if succeeds {
    result.names.spell(result.expression.uses(), typed) and typed.size <= 400
  } by {
    tokens.no_more_names_than_tokens(right_side(all))
  }

  // So two uses are the same measurement just when they have the same name.
  claim if succeeds {
    every i, first in result.expression.uses() {
      every j, second in result.expression.uses() { (first == second) == (typed[i] == typed[j]) }
    }
  }

  // And x - x is read as one thing that's subtracted from itself.
  claim if succeeds and is_name_minus_itself(right_side(all)) {
    result.expression.is_minus_itself()
  }

  var parser = Parser { text, tokens: tokens.split(text) }
  if parser.tokens.get(max_tokens) is some(extra) {
    fail Mistake { message: "This formula is too long.", start: extra.start, end: text.size }
  }

  result_name = parser.result_name()
  expression = parser.sum()
  if parser.next() is not none { fail parser.unexpected() }
  if result_name is some(name) and parser.names.list.has(name) {
    fail parser.mistake_at(0, "{name} is the result, so it can't be a measurement too.")
  }

  if look_alike(parser.tokens) is some(mistake) { fail mistake }
  Formula { result: result_name, expression, names: parser.names }
}

// Making two such names one would rename what's saved. The one that's marked has a sign in it,
// since retyping a plain letter would change nothing.
fn look_alike(all: [Token]) -> Mistake? {
  named = all.filter_map(token => {
    :name(name) = token.kind else return none
    (token, name, with_letters_for_signs(name))
  })

  for (token, name, look) in named {
    if name == look { continue }
    for (_, other, other_look) in named {
      if other != name and other_look == look {
        message = "{name} and {other} look alike, but are different characters. Retype one of them."
        return Mistake { message, start: token.start, end: token.end }
      }
    }
  }

  none
}

// What follows the result's name and its equals sign, if there are any.
pub spec fn right_side(all: [Token]) -> [Token] {
  if all.size >= 2 and all[0].kind is :name(_) and all[1].kind is :equals { all[2..] } else { all }
}

pub spec fn is_name_minus_itself(typed: [Token]) -> Bool {
  typed.size == 3
    and typed[0].kind is :name(first)
    and typed[1].kind is :operator(:subtract)
    and typed[2].kind is :name(second)
    and first == second
}

// Lists the measurements even of a formula that has a mistake, so that their fields needn't vanish
// while it's being typed.
pub fn measurement_names(text: Str) -> List<Text> {
  var parser = Parser { text, tokens: tokens.split(text) }, found = Names()
  _ = parser.result_name()
  for token in parser.tokens[parser.at..] {
    if token.kind is :name(name) and found.list.size < max_measurements { _ = found.enter(name) }
  }

  found.list
}

pub fn uses_angles(text: Str) -> Bool {
  tokens.split(text)
    .any(token => token.kind is :function(:sin | :cos | :tan | :asin | :acos | :atan))
}

fn Parser.result_name(edit self) -> Text? {
  [Token { kind: :name(name), .. }, Token { kind: :equals, .. }, ..] = @tokens else return none
  @at = 2
  name
}

// Whether `expression` uses just the names that have been passed since `before`. No name that was
// known by then has moved.
spec fn Parser.has_read(self, before: Parser, expression: Expression) -> Bool {
  identical(@tokens, before.tokens)
    and before.at <= @at
    and before.names.list.is_prefix_of(@names.list)
    and @names.spell(expression.uses(), names_in(@tokens[before.at..@at]))
}

// Whether the next token is a name that's followed by a minus sign, or by nothing.
spec fn Parser.is_at_lone_name(self) -> Bool {
  @tokens.get(@at)?.kind is some(:name(_))
    and @tokens.get(@at + 1)?.kind is none | some(:operator(:subtract))
}

fn Parser.sum(edit self) -> Expression fails Mistake {
  claim if succeeds { @has_read(old self, result) }
  spec is_difference = is_name_minus_itself((old @tokens)[old @at..])
  claim if succeeds and is_difference {
    result is :binary(:subtract, :measurement(_), :measurement(_))
  }

  var total = @product()
  while @eat_operator([:add, :subtract]) is some(operator) {
    // The terms so far use the names so far.
    invariant @has_read(old self, total)
    invariant if is_difference {
      (@at == old @at + 1 and total is :measurement(_))
        or (@at == old @at + 3 and total is :binary(:subtract, :measurement(_), :measurement(_)))
    }

    total = :binary(operator, total, @product())
  }

  total
}

fn Parser.product(edit self) -> Expression fails Mistake {
  claim if succeeds { @has_read(old self, result) }
  claim if succeeds and (old self).is_at_lone_name() {
    result is :measurement(_) and @at == old @at + 1
  }

  var total = @signed(), last = Operator.multiply
  loop {
    invariant @has_read(old self, total)

    // Nothing multiplies a lone name, so the loop ends at once.
    invariant if (old self).is_at_lone_name() { total is :measurement(_) and @at == old @at + 1 }

    if @eat_operator([:multiply, :divide]) is some(operator) {
      last = operator
    } else if @next() is not some(:name(_) | :pi | :function(_) | :open) {
      return total
    } else if last == :divide {
      // People disagree on what a / 2b means, and a wrong guess would give a plausible answer.
      fail @mistake("Is this above the line or below it? Write a / b * c, or a / (b c).")
    }

    total = :binary(last, total, @signed())
  }
}

fn Parser.signed(edit self) -> Expression fails Mistake {
  claim if succeeds { @has_read(old self, result) }
  claim if succeeds and (old self).is_at_lone_name() {
    result is :measurement(_) and @at == old @at + 1
  }

  if @eat(:operator(:subtract)) { return :negate(@signed()) }
  if @eat(:operator(:add)) { return @signed() }
  base = @atom()
  if @eat(:operator(:power)) { return :binary(:power, base, @signed()) }
  some(:superscript(exponent)) = @next() else return base
  @at += 1
  :binary(:power, base, :number(exponent))
}

fn Parser.atom(edit self) -> Expression fails Mistake {
  claim if succeeds { @has_read(old self, result) }
  claim if succeeds and (old self).is_at_lone_name() {
    result is :measurement(_) and @at == old @at + 1
  }

  if @eat(:open) { return @rest_of_brackets() }
  if @next() is some(:function(function)) {
    @at += 1
    if @eat(:open) { return :call(function, @rest_of_brackets()) }
    fail @mistake_at(@at - 1, "This needs brackets, as in {function.name}(x).")
  }

  leaf: Expression = match @next() {
    some(:number(number)) => :number(number)
    some(:pi) => :pi
    some(:name(name)) => @measurement(name)
    else => fail @unexpected()
  }

  @at += 1
  leaf
}

// m(a + b) is a product, but a longer word that touches a bracket was meant as a function.
fn Parser.measurement(edit self, name: Str) -> Expression {
  if name == "log" { fail @mistake("Which logarithm? Write ln, log10 or log2.") }
  is_word = name.char_count() >= 3 and not name.has('_')
  if is_word and @text[@tokens[@at].end..].starts_with("(") {
    fail @mistake("There's no function called {name}. To multiply, put * before the bracket.")
  }

  position = @names.enter(name)
  if position >= max_measurements {
    fail @mistake("A formula can have {max_measurements} measurements at most.")
  }

  :measurement(position)
}

fn Parser.rest_of_brackets(edit self) -> Expression fails Mistake {
  claim if succeeds { @has_read(old self, result) }

  opening = @at - 1
  inside = @sum()
  if @next() is none { fail @mistake_at(opening, "This bracket is never closed.") }
  if not @eat(:close) { fail @unexpected() }
  inside
}

fn Parser.next(self) -> Kind? { @tokens.get(@at)?.kind }

fn Parser.eat(edit self, kind: Kind) -> Bool {
  if @next() != kind { return false }
  @at += 1
  true
}

fn Parser.eat_operator(edit self, wanted: [Operator]) -> Operator? {
  for operator in wanted {
    if @eat(:operator(operator)) { return operator }
  }

  none
}

fn Parser.unexpected(self) -> Mistake {
  @mistake(match @next() {
    none => "The formula isn't finished."
    some(:stray) => "This isn't a number, a name or a sign that a formula can have."
    some(:equals) => "Only the result's name can come before an equals sign."
    some(:number(_)) => "Put a sign such as * before this number."
    else => "Something is missing before this."
  })
}

fn Parser.mistake(self, message: Str) -> Mistake { @mistake_at(@at, message) }

fn Parser.mistake_at(self, position: Int, message: Str) -> Mistake {
  token = @tokens.get(position) else return Mistake { message, start: @text.size, end: @text.size }
  Mistake { message, start: token.start, end: token.end }
}
