// Finds the items that can't be told apart.

// Returns the positions of each set of two or more equal keys.
pub fn repeats(keys: [(Size, Size)]) -> List<List<Size>> {
  var groups = Map<(Size, Size), List<Size>>()
  for at, key in keys { groups.get_or_insert(key, []).push(at) }
  groups.values().filter(group => group.size > 1)
}

// Returns a number for each line, which two lines share exactly when their headings are the same.
// A cell's headings are then two numbers, however long they are.
pub fn number_paths(paths: [List<Text>]) -> List<Size> {
  var numbers = Map<List<Text>, Size>()
  paths.map(path => numbers.get_or_insert(path, numbers.size))
}
