// Reads a file's tokens into its syntax.
part expressions

import ./exact
import ./lexer { Token }
import ./source { Mistake, Place }
import ./survey
import ./syntax {
  Definition, Expr, Member, Name, Operator, Range, Reference, Relation, Segment, Statement,
}

// Deeper nesting is refused, since it could overflow the stack. Long sums and `else if` chains
// don't count as nesting.
const max_nesting = 500

type Parser {
  tokens: List<Token>,
  at: Size = 0,
  is_in_condition: Bool = false,  // between an `if` and its `then`
}

// The token `ahead` places after the next one, or the end of the file.
fn Parser.peek(self, ahead: Size = 0) -> read Token { @tokens[min(@at + ahead, @tokens.size - 1)] }

fn Parser.eat(edit self, text: Str) -> Bool {
  if @peek().text != text { return false }
  @at += 1
  true
}

fn Parser.expected(self, what: Str) -> Mistake {
  token = @peek()
  found = if token.kind == :end { "the end of the file" } else { "`{token.text}`" }
  token.place.mistake("expected {what}, but found {found}")
}

fn Parser.need(edit self, text: Str) {
  if not @eat(text) { fail @expected("`{text}`") }
}

fn Parser.name(edit self) -> Name {
  if @peek().kind != :name { fail @expected("a name") }
  name = Name { text: @peek().text, place: @peek().place }
  @at += 1
  name
}

// Consumes a word and the `(` after it, if both come next.
fn Parser.eat_call(edit self, word: Str) -> Bool {
  if @peek().text != word or @peek(1).text != "(" { return false }
  @at += 2
  true
}

fn Parser.text_since(self, start: Size) -> Text {
  var text = ""
  for token in @tokens[start..@at] {
    if token.follows_space and not text.is_empty() { text.push(' ') }
    text.add(token.text)
  }

  text
}

fn Parser.equation(edit self) -> syntax.Equation {
  place = @peek().place
  var label: Text? = none
  if @peek(1).text == ":" {
    label = @name().text
    @need(":")
  }

  start = @at
  left = @expression()
  @need("=")
  right = @expression()
  text = @text_since(start)
  @need(";")
  survey.equation_of(label, text, left, right, place)
}

// Only a declaration begins with two names.
fn Parser.is_at_declaration(self) -> Bool { @peek().kind == :name and @peek(1).kind == :name }

fn Parser.statement(edit self) -> Statement {
  max_depth max_nesting

  if @peek().kind == :end { fail @expected("`}`") }
  if @is_at_declaration() {
    fail @peek().place.mistake("a loop can't hold a declaration")
  }

  if @eat("for") {
    range = @range()
    @need("\{")
    var body = List<Statement>()
    while not @eat("}") { body.push(@statement()) }
    return :repeat(survey.loop_of(range, body))
  }

  if not @eat_call("connect") { return :equation(@equation()) }
  var ends: List<Reference> = [@reference()]
  while @eat(",") { ends.push(@reference()) }
  if ends.size == 1 { fail @expected("`,` and another connector") }
  @need(")")
  @need(";")
  :connect(ends)
}

fn Parser.settings(edit self) -> List<syntax.Setting> {
  if not @eat("(") { return [] }
  var settings = List<syntax.Setting>()
  loop {
    parameter = @name()
    @need("=")
    settings.push(syntax.Setting { parameter, value: @expression() })
    if not @eat(",") { break }
  }

  @need(")")
  settings
}

// Parses one of the members in a declaration that begins with `word`.
fn Parser.member(edit self, word: Name) -> Member {
  name = @name()
  if word.text == "parameter" {
    return Member { name, content: :parameter(if @eat("=") { @expression() } else { none }) }
  }

  sizes = @expressions_between("[", "]")
  if syntax.Role.from_name(word.text) is some(role) {
    return Member { name, sizes, content: :variable(role) }
  }

  Member { name, sizes, content: :instance(word, @settings()) }
}

fn Parser.declaration(edit self, edit definition: Definition) {
  word = @name()
  is_for_connectors = word.text == "potential" or word.text == "flow"
  if is_for_connectors and definition.kind != :connector {
    fail word.place.mistake("a {word.text} belongs in a connector")
  }

  definition.members.push(@member(word))
  while @eat(",") { definition.members.push(@member(word)) }
  @need(";")
}

fn Parser.model(edit self) -> Definition {
  var model = Definition { kind: :model, name: @name() }
  @need("\{")
  while not @eat("}") {
    if @is_at_declaration() {
      @declaration(edit model)
    } else {
      model.statements.push(@statement())
    }
  }

  model
}

fn Parser.connector(edit self) -> Definition {
  var connector = Definition { kind: :connector, name: @name() }
  @need("\{")
  while not @eat("}") {
    if @peek().text != "potential" and @peek().text != "flow" {
      fail @expected("`potential`, `flow` or `}`")
    }

    @declaration(edit connector)
  }

  connector
}

fn Parser.function(edit self) -> Definition {
  name = @name()
  @need("(")
  var arguments: List<Name> = [@name()]
  while @eat(",") { arguments.push(@name()) }
  @need(")")
  @need(";")
  Definition { kind: :function(arguments.size), name }
}

fn Parser.definition(edit self) -> Definition {
  if @eat("model") { return @model() }
  if @eat("connector") { return @connector() }
  if @eat("function") { return @function() }
  fail @expected("`model`, `connector` or `function`")
}

// `file` is the number that places in these bytes are given.
pub fn parse(file: Size, bytes: [u8]) -> List<Definition> {
  var parser = Parser { tokens: lexer.tokenize(file, bytes) }, definitions = List<Definition>()
  while parser.peek().kind != :end {
    definition = parser.definition() catch TooDeep(_) {
      fail parser.peek().place.mistake("this is nested more than {max_nesting} deep")
    }

    definitions.push(definition)
  }

  definitions
}
