// What a diagnosis took each variable's unknown to be.
import ./flat { Model }
import ./incidence { Incidence }
import ./reduction { Reduction }

pub type Basis =
  | as_written          // its derivative if it's a state, and otherwise its value
  | merged              // the variable and all of its derivatives, as one
  | reduced(Reduction)  // its highest order, once equations have been differentiated

// Which unknowns each equation mentions.
pub fn Basis.system(self, model: Model) -> Incidence {
  match self {
    :as_written => model.incidence()
    :merged => model.incidence(:differentiated)
    :reduced(reduction) => model.signature().differentiated(reduction.times)
  }
}

pub fn Basis.unknown_name(self, model: Model, unknown: Size) -> Text {
  match self {
    :as_written => model.unknown_name(unknown)
    :merged => model.name_at_order(unknown, 0)
    :reduced(reduction) => model.name_at_order(unknown, reduction.orders[unknown])
  }
}

pub fn Basis.times_differentiated(self, equation: Size) -> Size {
  if self is :reduced(reduction) { reduction.times[equation] } else { 0 }
}
