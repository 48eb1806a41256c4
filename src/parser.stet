// Reads a file's tokens into its syntax.
part expressions

import ./lexer { Token }
import ./source { Mistake, Place }
import ./syntax { Expr, Form, Name, Operator, Range, Reference, Segment }

// Deeper nesting is refused, since it could overflow the stack. Long sums don't count as nesting.
const max_nesting = 500

type Parser { tokens: List<Token>, at: Size = 0 }

// The token `ahead` places after the next one, or the end of the file.
fn Parser.peek(self, ahead: Size = 0) -> read Token { @tokens[min(@at + ahead, @tokens.size - 1)] }

fn Parser.eat(edit self, text: Str) -> Bool {
  if @peek().text != text { return false }
  @at += 1
  true
}

fn Parser.expected(self, what: Str) -> Mistake {
  token = @peek()
  found = if token.kind == :end { "the end of the file" } else { "`{token.text}`" }
  token.place.mistake("expected {what}, but found {found}")
}

fn Parser.need(edit self, text: Str) {
  if not @eat(text) { fail @expected("`{text}`") }
}

fn Parser.name(edit self) -> Name {
  if @peek().kind != :name { fail @expected("a name") }
  name = Name { text: @peek().text, place: @peek().place }
  @at += 1
  name
}

// Consumes a word and the `(` after it, if both come next.
fn Parser.eat_call(edit self, word: Str) -> Bool {
  if @peek().text != word or @peek(1).text != "(" { return false }
  @at += 2
  true
}
