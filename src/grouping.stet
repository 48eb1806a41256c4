// Turns a numbering of rows or columns into the lists that it stands for, such as blocks or parts.
import ./incidence { is_ascending }

// For each of `count` groups, the positions of the items that `group_of` puts in it.
pub fn positions<T>(items: [T], count: Size, group_of: fn(T) -> Size?) -> List<List<Size>> {
  claim result.size == count
  claim every group in 0..count {
    is_ascending(result[group], items.size)
      and every at in result[group] { group_of(items[at]) == group }
  }

  claim every at in 0..items.size {
    if group_of(items[at]) is some(group) { group < count and result[group].has(at) }
  }

  var lists = List.filled(count, List<Size>())
  for at, item in items {
    if group_of(item) is some(group) { lists[group].push(at) }
  }

  lists
}
