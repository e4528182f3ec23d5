// Whole conversations with the real main, on a simulated network and clock.
import server/scenarios { checkpoint, send_sigterm, wait, write_bytes }

fn with_server(scenario: fn()) {
  scenarios.run(main, settings: ["--listen", "127.0.0.1:8090"], scenario)
}

// Sends text on the named connection, and returns what arrives within a second.
fn send(caller: Str, text: [u8]) -> Text { write_bytes(caller, text, 1s).bytes().utf8_lossy() }

fn connect(caller: Str) { expect send(caller, "") == "READY spelling 1\n" }

// Sends text that should end the session, and returns the server's last words.
fn last_words(caller: Str, text: [u8]) -> Text {
  reply = write_bytes(caller, text, 1s)
  expect reply.is_closed()
  reply.bytes().utf8_lossy()
}

test "a caller is greeted, and can quit" with scenarios {
  with_server(() => {
    connect("ann")
    expect last_words("ann", each("QUIT\n", "quit\r\n")) == "BYE quit\n"
  })
}

test "a line that isn't a command ends the session" with scenarios {
  with_server(() => {
    connect("ann")
    expect last_words("ann", each("HELO there\nQUIT\n", "QUIT now\n", "\n")) == "BYE bad-command\n"
    connect("bob")
    expect last_words("bob", "x".repeat(5000)) == "BYE line-too-long\n"
  })
}

test "a caller has half an hour to think" with scenarios {
  with_server(() => {
    connect("ann")
    wait(29m)
    expect send("ann", "") == ""
    wait(2m)
    expect last_words("ann", "") == "BYE idle\n"
  })
}

test "a shutdown doesn't wait for an idle caller" with scenarios {
  with_server(() => {
    connect("ann")
    since = checkpoint()
    send_sigterm()
    expect since.exit_codes() == [0]
    expect last_words("ann", "") == "BYE shutdown\n"
  })
}
