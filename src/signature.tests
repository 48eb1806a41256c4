import ./checker
import ./drafts { FlawCount }
import ./flat
import ./samples { library_of }
import ./spelling

fn signature_of(body: Str) -> Signature {
  library = library_of("model A \{ {body} }")
  flat.flatten(library, "A").signature()
}

test "a variable's order is 1 where it's under der, and the model's own inputs are left out" {
  signature = signature_of(`input u; unknown x, y; a: der(x) = x + y + der(u); b: x = u;`)
  expect signature.incidence.rows == [[0, 1], [0]]
  expect [signature.order(0, 0), signature.order(0, 1), signature.order(1, 0)] == [1, 0, 0]
}

test "differentiating an equation raises all that it mentions, and lower orders become known" {
  drive = signature_of(`unknown F, v, x; a: x = sin(time); b: der(x) = v; c: der(v) = F;`)
  expect drive.highest_orders([0, 0, 0]) == [0, 1, 1]
  expect drive.differentiated([0, 0, 0]).rows == [[], [2], [0, 1]]
  expect drive.highest_orders([2, 0, 0]) == [0, 1, 2]
  expect drive.differentiated([2, 0, 0]).rows == [[2], [], [0, 1]]
  expect drive.differentiated([2, 1, 0]).rows == [[2], [1, 2], [0, 1]]
}

test "with nothing differentiated, the system is the usual one" (seed: Int, flaw_count: FlawCount) {
  files = spelling.draft(seed, flaw_count)
  library = checker.read_library(files)
  model = flat.flatten(library, "Pack")
  expect model.signature().differentiated(List.filled(model.equations.size, 0)) == model.incidence()
}
