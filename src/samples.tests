// Checks the models that tests write or draw.
import ./checker { File, Options, Outcome }
import ./library { Library }

pub const example_parts: Str = embed "../examples/parts.eqs"
pub const example_pack: Str = embed "../examples/pack.eqs"

pub fn files_of(text: Str, name: Str = "m") -> List<File> { [File { name, bytes: text.bytes }] }

pub fn library_of(text: Str) -> Library { checker.read_library(files_of(text)) }

pub fn check_text(text: Str, options: Options = Options {}, file_name: Str = "m") -> Outcome {
  checker.check(files_of(text, file_name), options)
}

// Checks the model named Pack, as a draft's last model is.
pub fn check_pack(files: [File], options: Options = Options {}) -> Outcome {
  checker.check(files, Options { ..options, model: "Pack" })
}

pub const brief = Options { is_brief: true }
pub const reduced = Options { may_reduce: true }
pub const folded = Options { is_folded: true }
