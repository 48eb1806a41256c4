// Checks a model whose source is written out in a test.
import ./checker { File, Options, Outcome }
import ./library { Library }

pub const example_parts: Str = embed "../examples/parts.eqs"
pub const example_pack: Str = embed "../examples/pack.eqs"

pub fn files_of(text: Str, name: Str = "m") -> List<File> { [File { name, bytes: text.bytes }] }

pub fn library_of(text: Str) -> Library { checker.read_library(files_of(text)) }

pub fn check_text(text: Str, options: Options = Options {}, file_name: Str = "m") -> Outcome {
  checker.check(files_of(text, file_name), options)
}

pub const brief = Options { is_brief: true }
pub const reduced = Options { may_reduce: true }
pub const folded = Options { is_folded: true }
