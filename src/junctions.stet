// Generates the equations for the connections in one component.
//
// Connectors that are joined, directly or through others, form a junction. Its equations depend
// only on which connectors it has, and not on the order or direction in which they were joined.
import graph
import ./equation { Equation }
import ./source { Place }
import ./tree { Tree }

// A connector as it's named in a `connect`.
pub data End { connector: Size, place: Place }

// Groups the connectors into junctions. Those and their ends are in the order of the connectors'
// numbers. An end has the place where its connector is first named. So the result can stand in
// for the connects that it came from.
pub fn group(connects: [List<End>]) -> List<List<End>> {
  var ends = connects.flat_map(connect => connect)
  ends.sort_by(end => (end.connector, end.place))
  ends.dedup_by(end => end.connector)

  var sets = graph.UnionFind.new()
  for connect in connects {
    positions = connect.map(named => ends.partition_point(end => end.connector < named.connector))
    for position in positions { _ = sets.union(positions[0], position) }
  }

  var junctions = Map<Size, List<End>>()
  for position, end in ends { junctions.get_or_insert(sets.find(position), []).push(end) }
  junctions.values()
}

fn sum_text(tree: Tree, variables: [Size]) -> Text {
  if variables.is_empty() { "0" } else { variables.map(id => tree.variables[id].name).join(" + ") }
}

// An equation which says that two sums of variables are equal.
fn equal_sums(
  tree: Tree,
  instance: Size,
  origin: equation.Origin,
  place: Place,
  left: [Size],
  right: [Size],
) -> Equation {
  text = "{sum_text(tree, left)} = {sum_text(tree, right)}"
  Equation { instance, origin, text, place, values: left + right }
}

// Each potential equals that of the junction's first connector. What flows into the components
// equals what flows in through the instance's own connectors.
fn add_junction(edit equations: List<Equation>, tree: Tree, instance: Size, ends: [End]) {
  first = tree.instances[ends[0].connector]
  for position, member in first.template.members {
    if member.content == :variable(:potential) {
      for end in ends[1..] {
        other = tree.instances[end.connector].variable(position)
        equations.push(
          equal_sums(tree, instance, :connection, end.place, [first.variable(position)], [other])
        )
      }
    } else {
      var inner = List<Size>(), own = List<Size>()
      for end in ends {
        connector = tree.instances[end.connector]
        edit side = if connector.parent == instance { own } else { inner }
        side.push(connector.variable(position))
      }

      equations.push(equal_sums(tree, instance, :connection, ends[0].place, inner, own))
    }
  }
}

// Sets the flows to zero in each of `holder`'s connectors that isn't among `joined`.
fn add_unconnected(
  edit equations: List<Equation>,
  tree: Tree,
  instance: Size,
  holder: Size,
  joined: Set<Size>,
) {
  for id in tree.instances[holder].children {
    connector = tree.instances[id]
    if not connector.is_connector() or joined.has(id) { continue }
    place = if holder == instance { connector.place } else { tree.instances[holder].place }
    for position, member in connector.template.members {
      if member.content != :variable(:flow) { continue }
      equations.push(
        equal_sums(tree, instance, :unconnected, place, [connector.variable(position)], [])
      )
    }
  }
}

// `connects` has the ends of each `connect` in the instance.
pub fn equations(tree: Tree, instance: Size, connects: [List<End>]) -> List<Equation> {
  var generated = List<Equation>(), joined = Set<Size>()
  for ends in group(connects) {
    add_junction(edit generated, tree, instance, ends)
    for end in ends { joined.add(end.connector) }
  }

  for child in tree.instances[instance].children {
    add_unconnected(edit generated, tree, instance, child, joined)
  }

  // There's nothing outside the root for its own connectors to be joined to.
  if tree.instances[instance].parent is none {
    add_unconnected(edit generated, tree, instance, instance, Set())
  }

  generated
}
