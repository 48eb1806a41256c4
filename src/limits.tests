// Pads models up to each limit on their size, to show that they're counted exactly.
import ./checker { File }
import ./drafts { FlawCount }
import ./expansion
import ./mistakes { mistake_of }
import ./spelling

// The padding adds # to its own count, and leaves the others far below their limits.
table Limit | most: Int   | padding: Str                | words: Str {
  elements  | 5_000_000   | `unknown pad[#];`           | "5,000,000 variables, connectors and components"
  equations | 5_000_000   | `for pad in 1:# { 0 = 0; }` | "5,000,000 equations"
  turns     | 100_000_000 | `for pad in 1:# {}`         | "100,000,000 turns of loops and sums"
}

fn padded(files: [File], limit: Limit, amount: Int) -> List<File> {
  heading = "model Pack \{"
  padding = limit.padding.replace("#", "{amount}")
  files.map(file => File { ..file, bytes: file.bytes.replace(heading, "{heading} {padding}") })
}

// `count` is how much the model Pack should add toward the limit.
fn expect_count(files: [File], limit: Limit, count: Int) {
  over = padded(files, limit, limit.most - count + 1)
  message = mistake_of(() => { _ = checker.check(over, "Pack", is_brief: true) })
  expect message.contains("too large") and message.contains(limit.words)
}

test "a model is too large just if it's over a limit, in any order" (
  seed: Int,
  flaw_count: FlawCount,
  order: Int,
) {
  models = drafts.draw(seed, flaw_count)
  plain = expansion.expand(models)
  files = spelling.files(models, order)
  expect_count(files, :turns, plain.turns)
  expect_count(files, :equations, plain.equations.size)
  expect_count(files, :elements, plain.elements)
}
