// How the server and its sessions start and end. What happens in between is in conversations/.
import server/scenarios { checkpoint, run_command, send_sigterm, wait }
import ./conversations/helpers {
  begin, connect, last_words, review, sample, send, with_dictionary, with_small_dictionaries,
}

fn expect_no_start(files: [(Str, [u8])], complaint: Str) {
  scenarios.run(main, autostart: false, files: files, scene: () => {
    ending = run_command("--listen 127.0.0.1:8090 --dictionaries words")
    expect ending.exit_code == 1
    expect ending.stderr.contains(complaint)
  })
}

test "the server exits with 2 for a bad option" with scenarios {
  scenarios.run(main, autostart: false, scene: () => {
    expect run_command("--nonsense").exit_code == 2
  })
}

test "the server doesn't start without a dictionary" with scenarios {
  expect_no_start([("words/en.aff", "".bytes)], "has no .dic file")
}

test "the server doesn't start if a dictionary has no .aff file" with scenarios {
  expect_no_start([("words/en.dic", "0".bytes)], "words/en.aff")
}

test "the server doesn't start if a dictionary's name has a space" with scenarios {
  expect_no_start([("words/en US.dic", "0".bytes)], "needs a name that is one word")
}

test "the server doesn't start if a dictionary has a mistake, and names its line" with scenarios {
  expect_no_start(
    [("words/en.aff", "\nSFX S".bytes), ("words/en.dic", "0".bytes)],
    "line 2 of en.aff: \"expected a flag",
  )
}

test "a caller is greeted, and can quit" with scenarios {
  with_small_dictionaries(() => {
    connect("ann")
    expect last_words("ann", each("QUIT\n", "quit\r\n")) == "BYE quit\n"
  })
}

test "a caller has half an hour to think" with scenarios {
  with_small_dictionaries(() => {
    connect("ann")
    wait(29m)
    expect send("ann", "") == ""
    wait(2m)
    expect last_words("ann", "") == "BYE idle\n"
  })
}

test "a caller may be silent for a minute in the middle of a document" with scenarios {
  with_dictionary(sample, () => {
    begin("ann")
    expect send("ann", "REVIEW 8\nthe z") == ""
    wait(57s)
    expect send("ann", "") == ""
    wait(2s)
    expect last_words("ann", "") == "BYE idle\n"
  })
}

test "a shutdown doesn't wait for an idle caller" with scenarios {
  with_small_dictionaries(() => {
    connect("ann")
    since = checkpoint()
    send_sigterm()
    expect since.exit_codes() == [0]
    expect last_words("ann", "") == "BYE shutdown\n"
  })
}

test "a review that is cut off by QUIT or a shutdown returns no document" with scenarios {
  with_small_dictionaries(() => {
    for caller in ["ann", "bob"] {
      begin(caller)
      expect review(caller, "zzzz") == "UNKNOWN 0 zzzz\n"
    }

    expect last_words("ann", "QUIT\n") == "BYE quit\n"
    send_sigterm()
    expect last_words("bob", "") == "BYE shutdown\n"
  })
}
