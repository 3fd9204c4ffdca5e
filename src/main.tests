// Lets the tests in scenes/ run the real main on a simulated network and clock, and be its clients.
import shlex
import server/scenarios { write_bytes }

// The flags may have quotes, as in a shell.
pub fn with_server(flags: Str, scenario: fn()) {
  words = shlex.split("--listen 127.0.0.1:8090 {flags}") else panic("a quote is left open")
  scenarios.run(main, settings: words, scenario)
}

// Sends text on the named connection, which stays open, and returns what arrives within a second.
pub fn send(connection: Str, text: Str) -> Text {
  write_bytes(connection, text, 1s).bytes().utf8_lossy()
}

pub fn receive(connection: Str) -> Text { send(connection, "") }

// Shows each message by its id, and any other line as it is.
pub fn outline(text: Str) -> Text {
  text.lines().map(line => copy (line.strip_prefix("message ")?.cut(' ').0 else line)).join(" ")
}
