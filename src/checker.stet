// The whole check, from the files' bytes to the report. It uses no ports.
import ./basis { Basis }
import ./diagnosis { Diagnosis, Solution }
import ./flat { Model }
import ./library { Library }
import ./likeness
import ./listing { Line }
import ./notes
import ./parser
import ./reduction
import ./report { Report }
import ./steps
import ./syntax { Definition }

pub data File { name: Text, bytes: List<u8> }
pub data Outcome { is_sound: Bool, report: Text }

pub data Options {
  model: Text? = none,       // the one to check, if not the one that no other uses
  is_brief: Bool = false,    // whether to leave out the lists of equations and unknowns
  may_reduce: Bool = false,  // whether equations may be differentiated
  is_folded: Bool = false,   // whether a solving order has one line for equations that are alike
}

pub fn read_library(files: [File]) -> Library {
  var definitions = List<Definition>()
  for number, file in files { definitions.append(parser.parse(number, file.bytes)) }
  Library.new(definitions)
}

// A model that's sound as it's written is never reduced.
fn diagnose(model: Model, options: Options) -> (Basis, Diagnosis) {
  found = diagnosis.diagnose(model.incidence())
  if found is :sound(_) or not options.may_reduce { return (:as_written, found) }
  match take reduction.reduce(model.signature()) {
    :sound(reduced, solution) => (:reduced(reduced), :sound(solution))
    :faulty(faults) => (:merged, :faulty(faults))
  }
}

// The lines of a solving order that the report is to show.
fn list_order(model: Model, basis: Basis, solution: Solution, options: Options) -> List<Line> {
  if options.is_brief { return [] }
  lines = listing.lines(solution)
  if not options.is_folded { return lines }

  // Only folding needs the table after the diagnosis, so it's built again and not kept in memory.
  class_of = likeness.classes(model, basis)
  step_of = steps.assign(basis.system(model), solution, class_of)
  listing.fold(lines, step_of, class_of)
}

pub fn check(files: [File], options: Options) -> Outcome {
  library = read_library(files)
  model = flat.flatten(library, options.model)
  (basis, found) = diagnose(model, options)
  file_names = files.map(file => file.name)
  report = Report.new(model, basis, file_names, options.is_brief)
  match found {
    :sound(solution) => {
      lines = list_order(model, basis, solution, options)
      Outcome { is_sound: true, report: report.on_solution(solution, lines) }
    }
    :faulty(faults) => {
      found_notes = notes.on_faulty(model, basis)
      Outcome { is_sound: false, report: report.on_faults(faults, found_notes) }
    }
  }
}
