// Finds the items that can't be told apart.

// Returns the positions of each set of two or more equal keys.
pub fn equal_groups(keys: [(Size, Size)]) -> List<List<Size>> {
  // Any two equal keys are reported together.
  claim every a in 0..keys.size {
    every b in 0..a {
      if keys[a] == keys[b] {
        any group in result { group.has(a) and group.has(b) }
      }
    }
  }

  // No others are.
  claim every group in result { group.size > 1 and hold_one_key(keys, group) }

  var groups = Map<(Size, Size), List<Size>>()
  for at, key in keys {
    invariant every done in 0..at { groups.get(keys[done]) is some(group) and group.has(done) }
    invariant every shared, group in groups {
      every member in group { member < at and keys[member] == shared }
    }

    invariant every _, group in groups {
      every i in 0..group.size {
        every j in 0..i { group[j] < group[i] }
      }
    }

    groups.get_or_insert(key, []).push(at)
  }

  groups.values().filter(group => group.size > 1)
}

// Whether these are different positions that all hold the same key.
pub spec fn hold_one_key(keys: [(Size, Size)], group: [Size]) -> Bool {
  (every at in group { at < keys.size }) and every i in 0..group.size {
    every j in 0..i { group[j] < group[i] and keys[group[j]] == keys[group[i]] }
  }
}

// Returns a number for each line, which two lines share exactly when their headings are the same.
// A cell's headings are then two numbers, however long they are.
pub fn number_paths<T: Key + Copy>(paths: [List<T>]) -> List<Size> {
  claim result.size == paths.size
  claim every a in 0..paths.size {
    every b in 0..paths.size { (result[a] == result[b]) == (paths[a] == paths[b]) }
  }

  // A path's number is the first line that has it.
  var first_with = Map<List<T>, Size>(), numbers = List<Size>()
  for line, path in paths {
    invariant numbers.size == line
    invariant every done in 0..line { first_with.get(paths[done]) == numbers[done] }
    invariant every known, first in first_with { first < line and paths[first] == known }

    numbers.push(first_with.get_or_insert(path, line))
  }

  numbers
}
