// Decides what a faulty model is told about why it may be correct after all.
import ./basis { Basis }
import ./flat { Model }
import ./pairing
import ./tree

pub type Note = high_index | open_connectors

// Whether a faulty model only ties its states to each other or to what's given, as two capacitors
// in parallel do. This is the condition under which Pantelides's index reduction succeeds.
fn has_high_index(model: Model) -> Bool {
  model.equations.size == model.unknowns.size
    and pairing.largest(model.incidence(:differentiated)).is_complete()
}

fn has_own_connector(model: Model) -> Bool {
  instances = model.tree.instances
  instances[tree.root].children.any(child => instances[child].is_connector())
}

// The notes are in the order in which they're shown.
pub fn on_faulty(model: Model, basis: Basis) -> List<Note> {
  Note.all.filter(note => match note {
    :high_index => basis is :as_written and has_high_index(model)
    :open_connectors => has_own_connector(model)
  })
}
