// The textbook table, with no limit and no shortcuts.
fn plain_distance(a: [Char], b: [Char]) -> Int {
  var cost = List.filled_by(a.size + 1, i => List.filled_by(b.size + 1, j => i + j))
  for i in 1..=a.size {
    for j in 1..=b.size {
      changed = cost[i - 1][j - 1] + if a[i - 1] == b[j - 1] { 0 } else { 1 }
      var best = min(changed, min(cost[i - 1][j], cost[i][j - 1]) + 1)
      if i > 1 and j > 1 and a[i - 1] == b[j - 2] and a[i - 2] == b[j - 1] {
        best = min(best, cost[i - 2][j - 2] + 1)
      }

      cost[i][j] = best
    }
  }

  cost[a.size][b.size]
}

test "agrees with the plain table on every pair of short words" {
  var spellings: List<Text> = [""]
  for shorter in 0..121 {
    for letter in "abc".chars { spellings.push("{spellings[shorter]}{letter}") }
  }

  all_words = spellings.map(word => word.char_list())
  for a in all_words {
    for b in all_words {
      edits = plain_distance(a, b)
      for limit in 0..=2 {
        expect within(a, b, limit) == if edits <= limit { edits } else { none }
      }
    }
  }
}
