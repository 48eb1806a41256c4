// The whole check, from the files' bytes to the report. It uses no ports.
import ./diagnosis
import ./flat
import ./library { Library }
import ./parser
import ./reduction
import ./report
import ./syntax { Definition }

pub data File { name: Text, bytes: List<u8> }
pub data Outcome { is_sound: Bool, report: Text }

pub fn check(
  files: [File],
  model_name: Str? = none,
  is_brief: Bool = false,
  may_reduce: Bool = false,
  is_folded: Bool = false,
) -> Outcome {
  var definitions = List<Definition>()
  for number, file in files { definitions.append(parser.parse(number, file.bytes)) }
  library = Library.new(definitions)
  model = flat.flatten(library, model_name)
  names = files.map(file => file.name)
  found = diagnosis.diagnose(model.incidence())
  if may_reduce and found is :faulty(_) {
    verdict = reduction.reduce(model.signature())
    return Outcome {
      is_sound: verdict is :sound(_),
      report: report.write_reduced(model, verdict, names, is_brief, is_folded),
    }
  }

  Outcome {
    is_sound: found is :sound(_),
    report: report.write(model, found, names, is_brief, is_folded),
  }
}
