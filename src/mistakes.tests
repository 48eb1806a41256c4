import ./source { Mistake }

// Runs `work`, and returns the mistake that it finds as `line:column message`.
pub fn mistake_of(work: fn() fails Mistake) -> Text {
  work() catch mistake {
    place = mistake.place else return mistake.message
    return "{place.line}:{place.column} {mistake.message}"
  }

  "no mistake"
}
