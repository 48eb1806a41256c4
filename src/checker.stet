// The whole check, from the files' bytes to the report. It uses no ports.
import ./diagnosis
import ./flat
import ./library { Library }
import ./parser
import ./reduction
import ./report
import ./syntax { Definition }

pub data File { name: Text, bytes: List<u8> }
pub data Outcome { is_sound: Bool, report: Text }

pub data Options {
  model: Text? = none,       // the one to check, if not the one that no other uses
  is_brief: Bool = false,    // whether to leave out the lists of equations and unknowns
  may_reduce: Bool = false,  // whether equations may be differentiated
  is_folded: Bool = false,   // whether a solving order has one line for equations that are alike
}

pub fn read_library(files: [File]) -> Library {
  var definitions = List<Definition>()
  for number, file in files { definitions.append(parser.parse(number, file.bytes)) }
  Library.new(definitions)
}

pub fn check(files: [File], options: Options) -> Outcome {
  library = read_library(files)
  model = flat.flatten(library, options.model)
  names = files.map(file => file.name)
  found = diagnosis.diagnose(model.incidence())
  if options.may_reduce and found is :faulty(_) {
    verdict = reduction.reduce(model.signature())
    return Outcome {
      is_sound: verdict is :sound(_),
      report: report.write_reduced(model, verdict, names, options.is_brief, options.is_folded),
    }
  }

  Outcome {
    is_sound: found is :sound(_),
    report: report.write(model, found, names, options.is_brief, options.is_folded),
  }
}
