// Expands just enough of a model to count the rest. An outline has no variables, and one instance
// stands in for all of an instance's children that have the same model and settings.
part of tree

// The stand-ins among one instance's children, by their model and their settings.
type StandIns = Map<(Text, List<Slot?>), Size>

// Finds the stand-in for an array of children like this one, or else adds its first element.
fn Tree.stand_in_for(
  edit self,
  edit known: StandIns,
  parent: Size,
  take child: Instance,
  name: Str,
  sizes: [Int],
) -> Size {
  from child

  key = (copy child.template.name.text, copy child.slots)
  if known.get(key) is some(earlier) { return earlier }
  first_only = element_names(@instances[parent].path, name, sizes.map(_ => 1))
  added = @add_children(parent, child, first_only)
  known[key] = added
  added
}

fn Tree.outline_members(edit self, library: Library, id: Size) {
  from library

  scope = Scope { instance: id }
  template = @instances[id].template
  var stand_ins = StandIns()
  for position, member in template.members {
    sizes = @sizes(scope, member)
    elements: Elements = match member.content {
      :parameter(_) => continue
      :instance(of, settings) if not sizes.has(0) => {
        child = @new_child(scope, member, library.template(of), settings)
        :stand_in(@stand_in_for(edit stand_ins, id, child, member.name.text, sizes))
      }
      :instance(_, _) | :variable(_) => :left_out
    }

    @instances[id].slots[position] = Slot { elements, sizes }
  }
}

// Even an outline can be too large. So `visit` sees each instance and its number before any of its
// children is expanded, and can fail.
pub fn outline(
  library: Library,
  model: Template,
  visit: fn(Size, Instance) fails source.Mistake,
) -> Tree {
  from library, model

  grow(model, (edit tree, id) => {
    tree.outline_members(library, id)
    visit(id, tree.instances[id])
  })
}
