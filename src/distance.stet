// How far one word is from another.

// Returns the fewest edits that turn `a` into `b`, or none if that's more than `max_edits`. An edit
// adds, drops or changes a letter, or swaps two neighbors, and no letter is edited twice.
//
// This tries each kind of edit at the first difference, which is quick only for a small limit.
pub fn within(a: [Char], b: [Char], max_edits: Size) -> Int? {
  decreases max_edits

  if (a.size - b.size).abs() > max_edits { return none }
  var same: Size = 0
  while same < a.size and same < b.size and a[same] == b[same] { same += 1 }
  if same == a.size or same == b.size { return (a.size - b.size).abs() }
  if max_edits == 0 { return none }

  is_swap = same + 1 < min(a.size, b.size) and a[same] == b[same + 1] and a[same + 1] == b[same]
  var fewest: Int? = none
  for (used_of_a, used_of_b) in [(1, 1), (1, 0), (0, 1), (2, 2)] {
    if used_of_a == 2 and not is_swap { continue }

    // allow(deep-input): each call spends one of `max_edits`, which no caller sets above 2.
    rest = within(a[same + used_of_a..], b[same + used_of_b..], max_edits - 1) else continue
    if not (fewest is some(edits) and edits <= rest + 1) { fewest = rest + 1 }
  }

  fewest
}
