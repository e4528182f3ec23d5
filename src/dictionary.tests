import ./affix { Rule }

fn sample() -> Dictionary {
  groups = [
    Group { side: :suffix, flag: "S", combines: true, rules: [Rule { add: "s" }] },
    Group { side: :prefix, flag: "U", combines: true, rules: [Rule { add: "un" }] },
  ]

  var entries: List<Entry> = [
    Entry { stem: Stem { text: "lock", flags: ["S"] } },
    Entry { stem: Stem { text: "lock", flags: ["U"] } },
    Entry { stem: Stem { text: "kempt", flags: ["U"] }, needs_affix: true },
  ]

  for text in ["Paris", "NASA", "iPhone", "café", "don't", "straße"] {
    entries.push(Entry { stem: Stem { text } })
  }

  build(groups, entries)
}

test "two entries for one stem don't pool their affixes" {
  expect sample().accepts(each("lock", "locks", "unlock"))
  expect not sample().accepts(each("unlocks", "lockss", "cafés", "un", "s", ""))
}

test "a stem that needs an affix isn't a word by itself" {
  expect sample().accepts("unkempt") and not sample().accepts("kempt")
}

test "a word may gain a first capital or be all in capitals" {
  expect sample().accepts(each("Lock", "LOCKS", "Unlock", "PARIS", "IPHONE", "CAFÉ", "STRASSE"))
}

test "a word may not lose a capital, or gain one in the middle" {
  expect not sample().accepts(each("paris", "Nasa", "iphone", "IPhone", "lOck", "LOck"))
}

test "it doesn't matter how an accent or an apostrophe is encoded" {
  expect sample().accepts(each("cafe\u{301}", "don’t", "DON’T", "un\u{ad}lock"))
  expect not sample().accepts(each("cafe", "dont"))
}
