// One equation of an expanded model.
import ./source { Place }

pub type Origin =
  | written(label: Text?, turn: Text)  // `turn` gives the counters of the loops around it
  | connection
  | unconnected  // nothing flows through a connector that's left open

pub data Equation {
  instance: Size,  // the component that it's written in, or whose connections call for it
  origin: Origin,
  text: Text,
  place: Place,
  values: List<Size> = [],       // the variables that it mentions
  derivatives: List<Size> = [],  // and those whose derivatives it mentions
}
