// One equation of an expanded model.
import ./source { Place }

pub type Origin =
  | written
  | connection
  | unconnected  // nothing flows through a connector that's left open

pub data Equation {
  instance: Size,  // the component that it's written in, or whose connections call for it
  origin: Origin,
  label: Text = "",
  text: Text,
  counters: List<(Text, Int)> = [],  // of the loops around it
  place: Place,
  values: List<Size> = [],       // the variables that it mentions
  derivatives: List<Size> = [],  // and those whose derivatives it mentions
}
