// Conversations in which LEARN teaches a word.
import tasks
import server/scenarios { close }
import ./helpers { begin, done, last_words, learned_full, review, send, with_small_dictionaries }

test "a learned word isn't questioned again, in any document or dictionary" with scenarios {
  with_small_dictionaries(() => {
    begin("ann")
    expect review("ann", "Zzzz zzzz ZZZZ zzzzs") == "UNKNOWN 0 Zzzz\n"
    expect send("ann", "LEARN\n") == "UNKNOWN 15 zzzzs: Zzzz\n"
    expect send("ann", "SKIP\n") == done("Zzzz zzzz ZZZZ zzzzs")
    expect send("ann", "USE fr\n") == "OK\n"
    expect review("ann", "le zzzz zzzzs") == "UNKNOWN 8 zzzzs: Zzzz\n"
  })
}

test "a word that there's no room to learn is refused, and is questioned again" with scenarios {
  with_small_dictionaries(() => {
    begin("ann")
    long = "z".repeat((256 << 10) - 3)
    expect review("ann", "{long} qqqq qqqq") == "UNKNOWN 0 {long}\n"
    expect send("ann", "LEARN\n") == "UNKNOWN {long.size + 1} qqqq\n"
    expect send("ann", "LEARN\n") == learned_full
    expect send("ann", "SKIP\n") == "UNKNOWN {long.size + 6} qqqq\n"
  })
}

test "callers that review at once keep their own documents and learned words" with scenarios {
  with_small_dictionaries(() => {
    names = ["qqqq", "xxxx", "zzzz"]
    for name in names { begin(name) }
    replies = simulate(only: [], () => tasks.map(names, name => {
      review(name, "{name} {name}")
        + send(name, "LEARN\n")
        + review(name, "qqqq xxxx zzzz")
        + send(name, "EXACT 1\nEXACT 2\n")
    }))

    expect replies[0]
      == "UNKNOWN 0 qqqq\n{done("qqqq qqqq")}UNKNOWN 5 xxxx\nUNKNOWN 10 zzzz\n{done("qqqq 1 2")}"
    expect replies[1]
      == "UNKNOWN 0 xxxx\n{done("xxxx xxxx")}UNKNOWN 0 qqqq\nUNKNOWN 10 zzzz\n{done("1 xxxx 2")}"
    expect replies[2]
      == "UNKNOWN 0 zzzz\n{done("zzzz zzzz")}UNKNOWN 0 qqqq\nUNKNOWN 5 xxxx\n{done("1 2 zzzz")}"

    // The next session on the same name starts afresh.
    expect last_words("zzzz", "QUIT\n") == "BYE quit\n"
    close("zzzz")
    begin("zzzz")
    expect review("zzzz", "zzzz") == "UNKNOWN 0 zzzz\n"
  })
}
