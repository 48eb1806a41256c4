// Splits a file into tokens.
import scan
import unicode
import ./source { Mistake, Place }

pub type Kind = name | number | keyword | symbol | end
pub data Token { kind: Kind, text: Text, place: Place, follows_space: Bool }

// Words such as `flow` and `input` are special only where they begin a declaration, so that they
// stay free as names.
const keywords: List<Text> = ["for", "in", "if", "then", "else", "and", "or", "not"]

// A symbol comes before any shorter one that it begins with.
const symbols: List<Text> =
  "<= >= == != < > = + - * / ^ ( ) [ ] \{ } , ; : .".words().map(word => word)

const digits = ascii_set("0123456789")

type Lexer { input: scan.Scanner, place: Place, place_offset: Size = 0 }

// The place of the next character.
fn Lexer.here(edit self) -> Place {
  for char in @input.text_since(@place_offset).chars {
    if char == '\n' {
      @place.line += 1
      @place.column = 1
    } else {
      @place.column += 1
    }
  }

  @place_offset = @input.offset()
  @place
}

fn Lexer.skip_space(edit self) {
  loop {
    _ = @input.eat_chars_while(char => char.is_space())
    start = @here()
    if @input.eat("//") {
      _ = @input.eat_until('\n')
    } else if @input.eat("/*") {
      _ = @input.eat_until_text("*/")
      if not @input.eat("*/") { fail start.mistake("this comment is never closed") }
    } else {
      return
    }
  }
}

fn begins_name(char: Char) -> Bool { char == '_' or unicode.is_letter(char) }

fn continues_name(char: Char) -> Bool {
  begins_name(char) or unicode.category(char) is :decimal_number | :nonspacing_mark | :spacing_mark
}

fn Lexer.skip_number(edit self) {
  @input.skip_while(digits)
  if @input.eat(".") { @input.skip_while(digits) }
  if @input.eat("e") or @input.eat("E") {
    _ = @input.eat("+") or @input.eat("-")
    if @input.eat_while(digits).is_empty() { fail @here().mistake("expected an exponent") }
  }
}

fn Lexer.skip_token(edit self) -> Kind {
  first = @input.peek() else return :end
  if begins_name(first) {
    word = @input.eat_chars_while(continues_name)
    return if keywords.any(keyword => keyword == word) { :keyword } else { :name }
  }

  if first is '0'..='9' or (first == '.' and @input.rest.get(1) is some('0'..='9')) {
    @skip_number()
    return :number
  }

  for symbol in symbols {
    if @input.eat(symbol) { return :symbol }
  }

  // The code is always given, since some characters look just like a symbol of the language.
  code = "U+{Int(first).hex(4).upper_ascii()}"
  shown = if unicode.is_printable(first) { "`{first}` ({code})" } else { code }
  fail @here().mistake("unexpected character {shown}")
}

// Hangul and accented letters can be saved composed or in pieces, and look the same either way. So
// all text is composed here, and names can be compared byte by byte from then on.
fn decode(file: Size, bytes: [u8]) -> Text {
  with_lf = bytes.replace("\r\n", "\n").replace("\r", "\n")
  text = with_lf.utf8() else {
    lines = with_lf.split('\n').list()
    bad = lines.find_where(line => line.utf8() is none) else panic("no character spans two lines")
    fail Place { file, line: bad + 1, column: 1 }.mistake(
      "this line isn't UTF-8; save the file as UTF-8"
    )
  }

  unicode.nfc(text.trim_prefix("\u{feff}"))
}

// The last token is always an `end`.
pub fn tokenize(file: Size, bytes: [u8]) -> List<Token> {
  text = decode(file, bytes)
  var lexer = Lexer { input: scan.new(text), place: Place { file, line: 1, column: 1 } }
  var tokens = List<Token>()
  loop {
    previous_end = lexer.input.offset()
    lexer.skip_space()
    start = lexer.input.offset()
    place = lexer.here()
    kind = lexer.skip_token()
    follows_space = start > previous_end
    tokens.push(Token { kind, text: lexer.input.text_since(start), place, follows_space })
    if kind == :end { return tokens }
  }
}
