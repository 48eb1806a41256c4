import ./mistakes { mistake_of }

fn texts(text: Str) -> Text { tokenize(0, text).map(token => token.text).join("|") }

fn mistake_in(bytes: [u8]) -> Text {
  mistake_of(() => { _ = tokenize(0, bytes) })
}

test texts {
  "p.v-n.v<=R*i;"          => "p|.|v|-|n|.|v|<=|R|*|i|;|"
  "1 2.5 .5 3. 1e-3 2E+4"  => "1|2.5|.5|3.|1e-3|2E+4|"
  "1:n"                    => "1|:|n|"
  "a // b\nc /* d\ne */ f" => "a|c|f|"
  "셀_1.온도 + ΔT"         => "셀_1|.|온도|+|ΔT|"
  "\u{feff}a // b\rc\r\nd" => "a|c|d|"
  ""                       => ""
}

test "Hangul that's saved in pieces is the same name" {
  expect texts("\u{1109}\u{1166}\u{11af}") == "셀|"
}

test "columns count characters, and CR LF is one line break" {
  places = tokenize(3, "온도 = 1\r\n  x").map(token => (token.place.line, token.place.column))
  expect places == [(1, 1), (1, 4), (1, 6), (2, 3), (2, 4)]
}

test "only the words of expressions are reserved" {
  expect tokenize(0, "if flow").map(token => token.kind) == [:keyword, :name, :end]
}

test "mistakes say where they are" {
  expect mistake_in("a\n /* b") == "2:2 this comment is never closed"
  expect mistake_in("1e+x") == "1:4 expected an exponent"
  expect mistake_in("a ＝ b") == "1:3 unexpected character `＝` (U+FF1D)"
  expect mistake_in("a\u{1b}") == "1:2 unexpected character U+001B"
  expect mistake_in(['a', '\n', 0xbc, 0xbf]) == "2:1 this line isn't UTF-8; save the file as UTF-8"
}

test "a line that isn't UTF-8 is found in a file whose lines end with CR" {
  expect mistake_in(['a', '\r', 'b', '\r', 0xbc, 0xbf]).starts_with("3:1 ")
}

table LineEnd | text: Str {
  lf          | "\n"
  cr          | "\r"
  cr_lf       | "\r\n"
}

test "every kind of mistake is put on its own line, however the lines end" (ends: List<LineEnd>) {
  before = ends.map(end => "셀 // 온도{end.text}").join("")
  faults: List<List<u8>> = [[0xbc, 0xbf], ['?'], ['/', '*'], ['1', 'e']]
  for fault in faults {
    expect mistake_in(concat([before, "x ", fault, "\n"])).starts_with("{ends.size + 1}:")
  }
}
