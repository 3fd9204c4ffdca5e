// Checks that a report's heading repeats its run through a real shell, whatever the subscribers are
// called.
import io
import net
import ./harness { Client, ensure, first_stream, subscriber, with_broker, with_broker_from_shell }

// Each character that a name may have in ASCII, and some from the rest of Unicode.
fn characters() -> List<Char> {
  List.filled_by(94, i => Char(u8(33 + i)))
    + "é茶\u{85}\u{a0}\u{2028}\u{feff}\u{fffd}\u{10fe80}\u{10feff}\u{10ffff}".char_list()
}

// The character comes at each place in a name, in a pair, and as often as fits.
fn names_with(character: Char) -> List<Text> {
  it = "{character}"
  ["{it}1", "a{it}b", "c{it}", "d{it}e{it}f", it.repeat(255 / it.size)]
}

fn play(port: net.Port, names: [Text]) -> Client {
  for name in names { _ = subscriber(port, name, "t") }

  var shop = Client(port)
  for _ in 0..4 { _ = shop.ask("publish shop t k") }
  _ = shop.ask("flush")
  shop
}

// The command has to leave a heading with patterns in it.
fn try_heading(names: [Text], command: Str) {
  var report = List<Text>(), streams = List<List<Int>>()
  with_broker("--duplicates unordered --losses allowed", port => {
    var shop = play(port, names)
    for line in command.lines() {
      ensure(shop.ask(line).starts_with("ok"), "the run is replayed")
    }

    report = shop.ask_all("report")
    streams = names.map(name => first_stream(port, "subscribe {name} t"))
  })

  ensure(report[0].has('='), "the heading has a pattern")
  with_broker_from_shell(report[0].trim_prefix("report "), port => {
    var shop = play(port, names)
    ensure(shop.ask_all("report") == report, "the heading repeats {names[0]}'s report")
    again = names.map(name => first_stream(port, "resume {name} 0"))
    ensure(again == streams, "the heading repeats the streams")
  })

  ensure(io.list_names(".").is_empty(), "the shell has written no file")
}

fn main() {
  for some_characters in characters().chunks(13) {
    names = Set.of(some_characters.flat_map(names_with)).keys()
    try_heading(names, "replay {names.map(name => "{name}:*:*").join(" ")}")
    try_heading(names, "search\nverdict 1 pass")
  }
}
