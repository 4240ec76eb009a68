// Scenes about one handler's connections: signing in, replies, and how a connection ends.
import random
import server/scenarios {
  close, set_disk_fault, start, wait, write_bytes, write_bytes_until, write_file,
}
import ./example
import ./scene {
  DiskState, board_with_rex_and_bo, busy_commands, hello, is_reply, last_words, receive, reply_to,
  send, send_all, set_disk, shown_after, sign_in, sign_in_on, token_of, with_rex_and_bo,
  with_server,
}
import ./updates

with scenarios

// One of a handler's connections, with the replies that it should get and all that it has got.
type Link {
  name: Text,
  handler: Name,
  is_latest: Bool = true,
  held_up: Text? = none,  // A command that has been sent without its line ending.
  expected: Text = "",
  received: Text = "",
  is_closed: Bool = false,
}

fn Link.write(edit self, text: Str) {
  if @is_closed { return }
  reply = write_bytes(@name, text, 10ms)
  @received.add(reply.bytes().utf8_lossy())
  @is_closed = reply.is_closed()
}

fn open_link(edit links: List<Link>, handler: Name) {
  for edit older in links {
    if older.handler == handler and older.is_latest {
      older.is_latest = false
      older.expected.add("ERR replaced\n")
    }
  }

  var link = Link { name: "link {links.size}", handler, expected: "OK {handler}\n" }
  link.write(hello(handler))
  links.push(link)
}

// ## Signing in

test "a handheld that signs in is sent the map" {
  with_server(() => {
    board = sign_in("ann")
    expect board.starts_with("OK ann\nBOARD\nSPACE k1 kennel 1\n") and board.ends_with("\nREADY\n")
    expect board.contains("\nSPACE hall passage 2\n")
    expect board.contains("\nSPACE meadow yard 6 2\n")
    expect board.contains("\nGATE fire-door hall lobby\n")
  })
}

test "a client without a token is told nothing, and its later lines aren't run" {
  with_server(() => {
    for first_line in ["HELLO guess", "HELLO", "HELLO ann", "PING", ""] {
      reply = write_bytes("for {first_line}", "{first_line}\n{hello("ann")}", 1s)
      expect reply.bytes() == "ERR sign_in\n" and reply.is_closed()
    }
  })
}

// ## Lines and their replies

test "a PING with a stray space or word doesn't close the connection" {
  with_rex_and_bo(() => {
    expect send("ann", "PING \nPING 7\nPING\n") == "OK\nERR arguments\nOK\n"
  })
}

test "every command may have spaces around its words, and is only refused for an extra one" {
  line = each(
    "PING",
    "MOVE bo k3",
    "CANCEL ann",
    "PASSED k2-door hall bo",
    "DOG bo k3",
    "STAFF cat k3",
    "HOME bo",
    "RENAME bo bob",
    "SOLO bo",
    "SOCIAL bo",
    "APART rex bo",
    "ALLOW rex bo",
  )
  with_rex_and_bo(() => {
    send_all("ann", ["MOVE - hall"])
    _ = receive("ben")
    expect send("ben", "{line} extra\n") == "ERR arguments\n"
    send_all("ben", [" {line.replace(" ", " \t")} "])
  })
}

test "whatever the disk does, each line acts as it arrives, and is answered in order" (seed: u64) {
  set_time_limit(120s)
  disk = each(DiskState.all)
  with_rex_and_bo(() => {
    var board = board_with_rex_and_bo()
    var rng = random.new(seed), told_cat = sign_in("cat"), told_ben = "", replies = ""
    set_disk(disk)

    // A piece may have several lines, and may end partway through one.
    text = List.filled_by(2, _ => busy_commands(edit rng, "ben", "bo").join("")).join("PING\n")
    var sent = 0, carried_out = 0
    while sent < text.size {
      end = min(sent + 1 + rng.below(80), text.size)
      told_ben.add(write_bytes("ben", text[sent..end], 10ms).bytes().utf8_lossy())
      told_cat.add(write_bytes("cat", "", 10ms).bytes().utf8_lossy())
      sent = end
      for line in text.lines()[carried_out..text[..sent].count("\n")] {
        replies.add(reply_to(edit board, "ben", line, disk))
        carried_out += 1
      }

      expect shown_after(told_cat) == shown_after(updates.whole_board(board))
    }

    wait(1s)
    told_ben.add(receive("ben"))
    expect told_ben.lines().filter(is_reply) == replies.lines()
  })
}

test "a client that's owed many replies is read no further until it has had them" {
  with_rex_and_bo(() => {
    set_disk_fault(:slow(20s))
    burst = "DOG bo hall\n{"PING\n".repeat(254)}DOG bo lobby\nDOG bo porch\n"
    expect write_bytes("ben", burst, 50ms).bytes() == "DOG bo hall social\nDOG bo lobby social\n"
    wait(3s)
    expect receive("ben")
      == "OK unsaved\n{"OK\n".repeat(254)}OK unsaved\nDOG bo porch social\nOK unsaved\n"
  })
}

test "a client that's owed long replies is read no further until it has had them" {
  with_rex_and_bo(() => {
    for i in 0..20 { send_all("ben", ["DOG {i.zero_pad(32)} hall"]) }
    set_disk_fault(:slow(20s))

    // Each refusal names all of those dogs twice.
    burst = "DOG rex k3\n{"MOVE bo hall\n".repeat(50)}DOG rex k1\n"
    expect write_bytes("ben", burst, 50ms).bytes() == "DOG rex k3 social\n"
    wait(2s)
    rest = receive("ben")
    expect rest.count("ERR blocked\n") == 50 and rest.contains("DOG rex k1 social\n")
  })
}

// ## Lines that close the connection

test "a line that's too long closes the connection" {
  with_server(() => {
    reply = write_bytes("ann", "HELLO {"x".repeat(600)}\n", 1s)
    expect reply.bytes() == "ERR too_long\n" and reply.is_closed()
  })
}

test "a line may have 512 bytes, not counting its ending" {
  with_rex_and_bo(() => {
    ending = each("\n", "\r\n")
    expect send("ann", "PING".pad_end(512) + ending) == "OK\n"
    expect last_words("ann", "PING".pad_end(513) + ending) == "ERR too_long\n"
  })
}

test "a second HELLO closes the connection, and replaces nobody" {
  with_server(() => {
    for handler in ["ben", "ann"] { _ = sign_in(handler) }
    send_all("ann", ["DOG rex k1", "STAFF ann k1", "MOVE rex hall"])
    _ = receive("ben")
    expect last_words("ann", hello("ben")) == "ERR unknown\n"
    expect send("ben", "CANCEL ann\n") == "CANCELED ann by ben\nOK\n"
  })
}

test "a line that isn't a command closes the connection, and the lines after it aren't run" {
  with_rex_and_bo(() => {
    reply = write_bytes("ann", "SIT\nHOME rex\n", 1s)
    expect reply.bytes() == "ERR unknown\n" and reply.is_closed()
    expect receive("ben") == ""
  })
}

test "a line that closes the connection is answered after those that were waiting for the disk" {
  with_rex_and_bo(() => {
    set_disk_fault(:slow(400ms))
    (last, word) = each(("SIT\n", "unknown"), ("x".repeat(600), "too_long"))
    reply = write_bytes_until("ben", "DOG bo hall\nPING\n{last}", 3s, _ => false)
    expect reply.bytes() == "DOG bo hall social\nOK\nOK\nERR {word}\n" and reply.is_closed()
  })
}

// ## Being replaced

test "a connection that's only listening is replaced, and its handler keeps their route" {
  with_server(() => {
    _ = sign_in("ben")
    _ = sign_in_on("old", "ann")
    send_all("old", ["DOG rex k1", "STAFF ann k1", "MOVE rex meadow"])
    _ = receive("ben")

    board = sign_in_on("new", "ann")
    expect last_words("old") == "ERR replaced\n"
    expect board.contains("\nROUTE ann rex k1 k1-door hall fire-door lobby green-gate meadow\n")
    expect receive("ben") == ""
    expect send("new", "PASSED k1-door hall rex\n").lines() == [
      "DOG rex hall solo",
      "STAFF ann hall",
      "ROUTE ann rex hall fire-door lobby green-gate meadow",
      "OK",
    ]
  })
}

test "neither a refused sign-in nor another handler's replaces a connection" {
  with_rex_and_bo(() => {
    for token in ["guess", "ann", "{token_of("ann")} extra"] {
      expect last_words("with {token}", "HELLO {token}\n") == "ERR sign_in\n"
    }

    _ = sign_in_on("new", "ben")
    expect last_words("ben") == "ERR replaced\n"
    expect send("ann", "PING\n") == "OK\n"
  })
}

test "two tokens with the same name are one handler" {
  with_server(() => {
    start(["TOKENS=ann:{token_of("first")},ann:{token_of("second")}"])
    _ = sign_in_on("old", "first")
    board = sign_in_on("new", "second")
    expect board.starts_with("OK ann\n")
    expect board.lines().filter(line => line.starts_with("STAFF")) == ["STAFF ann outside"]
    expect last_words("old") == "ERR replaced\n"
  })
}

test "a report that was held up on an old connection doesn't hide a dog" {
  with_server(() => {
    _ = sign_in("ben")
    send_all("ben", ["DOG rex k1", "DOG bo k2", "STAFF ben k2"])
    _ = sign_in_on("old", "ann")
    _ = write_bytes("old", "DOG rex k1", 50ms)
    _ = sign_in_on("new", "ann")
    send_all("new", ["DOG rex hall"])
    _ = write_bytes("old", "\n", 50ms)

    _ = receive("ben")
    expect send("ben", "MOVE bo meadow\n") == "FIRST hall foe_inside rex\nERR blocked\n"
  })
}

test "on a stuck disk, a sign-in doesn't wait, and the old connection still gets its reply" {
  with_server(() => {
    _ = sign_in("ben")
    _ = sign_in_on("old", "ann")
    set_disk_fault(:slow(20s))
    expect write_bytes("old", "DOG rex hall\n", 50ms).bytes() == "DOG rex hall solo\n"

    board = write_bytes("new", hello("ann"), 50ms).bytes()
    expect board.contains("\nDOG rex hall solo\n") and board.ends_with("READY\n")
    late: Text = each("DOG rex k1\n", "PING\n", "SIT\n", "x".repeat(600))
    expect last_words("old", late) == "OK unsaved\nERR replaced\n"
    expect receive("ben") == "DOG rex hall solo\n" and receive("new") == ""
  })
}

test "a connection that was about to be closed for a long line is told that it's replaced" {
  with_rex_and_bo(() => {
    set_disk_fault(:slow(20s))
    _ = write_bytes("ann", "DOG rex hall\n{"x".repeat(600)}", 50ms)
    _ = sign_in_on("new", "ann")
    expect last_words("ann") == "OK unsaved\nERR replaced\n"
  })
}

test "a connection that's replaced while it's owed ERR unknown gets that reply first" {
  with_rex_and_bo(() => {
    set_disk_fault(:slow(20s))
    _ = write_bytes("ann", "DOG rex hall\nSIT\n", 50ms)
    _ = sign_in_on("new", "ann")
    expect last_words("ann") == "OK unsaved\nERR unknown\nERR replaced\n"
  })
}

test "lines that were waiting their turn on a replaced connection aren't carried out" {
  with_rex_and_bo(() => {
    set_disk_fault(:slow(20s))
    _ = write_bytes("ann", "DOG rex hall\n{"PING\n".repeat(255)}DOG rex k1\nPING\n", 50ms)
    _ = sign_in_on("new", "ann")
    expect last_words("ann") == "OK unsaved\n{"OK\n".repeat(255)}ERR replaced\n"
    expect receive("ben") == "DOG rex hall social\n"
  })
}

test "of twenty sign-ins at once, exactly one stays" {
  set_time_limit(120s)
  with_server(() => {
    names = List.filled_by(20, i => "ann {i}")
    replies = simulate(only: [], () => tasks.map(names, name => {
      write_bytes_until(name, hello("ann"), 3s, _ => false)
    }))

    expect replies.count(reply => not reply.is_closed()) == 1
    for i, reply in replies {
      expect reply.bytes().starts_with("OK ann\n")
      expect reply.bytes().ends_with("ERR replaced\n") == reply.is_closed()
      if reply.is_closed() { close(names[i]) } else { send_all(names[i], ["DOG rex k1"]) }
    }

    wait(1m)
    kept = replies.find_where(reply => not reply.is_closed()) else panic("one stays")
    expect send(names[kept], "DOG rex k1\n") == "OK\n"
  })
}

test "a report that races a sign-in is either on the new board and gets OK, or changes nothing" {
  with_rex_and_bo(() => {
    (told_old, board) = simulate(
      only: [],
      () => tasks.all(() => last_words("ann", "DOG rex hall\n"), () => sign_in_on("new", "ann")),
    )

    update = if board.contains("DOG rex hall") { "DOG rex hall social\n" } else { "" }
    expect told_old == if update == "" { "ERR replaced\n" } else { "{update}OK\nERR replaced\n" }
    expect board.ends_with("READY\n") and receive("new") == "" and receive("ben") == update
  })
}

test "whatever the disk does, the board follows only each handler's latest connection" (seed: u64) {
  set_time_limit(120s)
  disk = each(DiskState.all)
  with_rex_and_bo(() => {
    var board = board_with_rex_and_bo(), links = List<Link>()
    var rng = random.new(seed), told_cat = sign_in("cat")
    set_disk(disk)

    for step in 0..16 {
      if links.is_empty() or rng.below(4) == 0 {
        open_link(edit links, if rng.below(3) == 0 { "ben" } else { "ann" })
        expect shown_after(links[links.size - 1].received)
          == shown_after(updates.whole_board(board))
      } else if rng.below(8) == 0 {
        expect sign_in_on("stranger {step}", "nobody") == "ERR sign_in\n"
      } else {
        // The end of one command arrives, and the end of the next is held up.
        edit link = links[rng.below(links.size)]
        dog = if link.handler == "ann" { "rex" } else { "bo" }
        next = busy_commands(edit rng, link.handler, dog)[0].replace("\n", "")
        arriving = replace(edit link.held_up, next)
        link.write(if arriving is none { next } else { "\n{next}" })
        if arriving is some(line) and link.is_latest {
          link.expected.add(reply_to(edit board, link.handler, line, disk))
        }
      }

      told_cat.add(write_bytes("cat", "", 10ms).bytes().utf8_lossy())
      expect shown_after(told_cat) == shown_after(updates.whole_board(board))
    }

    wait(1s)
    for edit link in links {
      link.write("")
      expect link.received.lines().filter(is_reply) == link.expected.lines()
      expect link.is_closed != link.is_latest
    }
  })
}

// ## Giving up on a replaced connection that isn't reading

test "a connection that has stopped reading is replaced, and is closed if it doesn't read again" {
  set_time_limit(120s)
  with_rex_and_bo(() => {
    // The long refusals fill Ann's connection, so most of her reports are left waiting.
    for i in 0..20 { send_all("ben", ["DOG {i.zero_pad(32)} k3"]) }
    _ = write_bytes("ann", "DOG rex k1\nMOVE rex k3\n".repeat(500), 0s)
    wait(5s)

    expect write_bytes("new", hello("ann"), 50ms).bytes().ends_with("READY\n")
    expect send("new", "DOG rex hall\n") == "DOG rex hall social\nOK\n"
    reads_in_time = each(true, false)
    if reads_in_time {
      rest = last_words("ann")
      expect 0 < rest.count("OK\n") < 500 and rest.ends_with("ERR replaced\n")
    } else {
      wait(60s)
      expect last_words("ann") == ""
    }

    expect receive("ben") == "DOG rex hall social\n" and send("new", "PING\n") == "OK\n"
  })
}

test "a connection that has stopped reading is given up 2 s after it's replaced a second time" {
  set_time_limit(120s)
  with_rex_and_bo(() => {
    for i in 0..20 { send_all("ben", ["DOG {i.zero_pad(32)} k3"]) }
    _ = write_bytes("ann", "MOVE rex k3\n".repeat(200), 0s)
    wait(5s)
    _ = sign_in_on("second", "ann")
    wait(10s)

    (newcomer, pause) = (each("ann", "ben"), each(1s, 3s))
    _ = sign_in_on("third", newcomer)
    wait(pause)
    if newcomer == "ben" or pause < 2s {
      expect last_words("ann").ends_with("ERR blocked\nERR replaced\n")
    } else {
      expect last_words("ann") == ""
    }

    expect send("third", "PING\n") == "OK\n"
  })
}

test "a large board is given up 2 s after its connection is replaced, and only then" {
  set_time_limit(120s)
  with_server(() => {
    kennels = List.filled_by(1900, i => "\{\"name\": \"{i.zero_pad(32)}\", \"capacity\": 1},")
    gates = List.filled_by(1900, i => "\{\"name\": \"g{i}\", \"between\": [\"k1\", \"hall\"]},")
    site = example.site_file.utf8_lossy()
      .replace(`"kennels": [`, `"kennels": [` + kennels.join(""))
      .replace(`"gates": [`, `"gates": [` + gates.join(""))
    write_file("site.json", site)
    start([])

    // Ann doesn't read her board, which is more than the connection holds.
    _ = write_bytes("ann", hello("ann"), 0s)
    (newcomer, pause) = (each("ann", "ben"), each(1s, 3s))
    expect sign_in_on("new", newcomer).ends_with("READY\n")
    wait(pause)

    if newcomer == "ben" {
      expect receive("ann").ends_with("READY\n")
    } else if pause < 2s {
      expect last_words("ann").ends_with("READY\nERR replaced\n")
    } else {
      expect last_words("ann") == ""
    }
  })
}
