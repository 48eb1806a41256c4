// Places in the author's files, and mistakes that are found there.

// `file` is a position in the list of files. Lines and columns are counted from 1.
pub data Place { file: Size, line: Int, column: Int }

pub Place is Ordered

// Something wrong with the source, which stops it from being expanded into equations.
pub data Mistake { place: Place?, message: Text }

pub fn Place.mistake(self, message: Str) -> Mistake { Mistake { place: self, message } }
