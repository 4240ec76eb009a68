// Helpers for scenes, which run the real main on a simulated network, disk and clock.
import random
import tasks
import server/scenarios { set_disk_fault, write_bytes, write_bytes_until }
import ./board { Board }
import ./example
import ./main
import ./model { Handheld }
import ./site { Name }

// ## Starting the server

pub fn token_of(handler: Str) -> Text { "{handler}-0123456789abcdef" }

pub fn tokens_setting(handlers: [Text]) -> Text {
  "TOKENS=" + handlers.map(handler => "{handler}:{token_of(handler)}").join(",")
}

// It has the example site. `data_files` are on the disk before it starts.
pub fn with_server(data_files: [(Str, [u8])] = [], scenario: fn()) {
  tokens = tokens_setting(["ann", "ben", "cat"])
  scenarios.run(
    main.main,
    settings: ["--listen", "127.0.0.1:8090", "--site", "site.json", tokens],
    files: data_files + [("site.json", example.site_file)],
    scenario,
  )
}

// Rex and Bo must stay apart. Ann is with Rex and Ben is with Bo, and both have signed in.
pub fn with_rex_and_bo(scenario: fn()) {
  with_server(() => {
    _ = sign_in("ann")
    send_all("ann", ["DOG rex k1", "DOG bo k2", "APART rex bo", "SOCIAL rex", "SOCIAL bo"])
    send_all("ann", ["STAFF ann k1", "STAFF ben k2"])
    _ = sign_in("ben")
    scenario()
  })
}

// Rxe and Bo are in the suite with Ann, and Max is in k1 with Ben. All of the dogs get along.
pub fn with_mistyped_dog(scenario: fn()) {
  with_server(() => {
    _ = sign_in("ann")
    send_all("ann", ["DOG rxe suite", "DOG bo suite", "DOG max k1"])
    send_all("ann", ["SOCIAL rxe", "SOCIAL bo", "SOCIAL max", "STAFF ann suite", "STAFF ben k1"])
    _ = sign_in("ben")
    scenario()
  })
}

// ## Talking to it

// Sends lines on the named connection, which stays open, and returns all that arrives until each
// has had its reply.
pub fn send(connection: Str, text: Str) -> Text {
  reply = write_bytes_until(connection, text, 3s, so_far => {
    lines = so_far.bytes().utf8_lossy()
    lines.lines().count(line => line.starts_with("OK") or line.starts_with("ERR"))
      >= text.count("\n")
  })

  reply.bytes().utf8_lossy()
}

pub fn send_all(handler: Str, lines: [Str]) {
  for line in lines { expect send(handler, "{line}\n").ends_with("OK\n") }
}

// Each request is a connection and its lines. The scene runs many times, to try them in any order.
pub fn send_at_once(requests: [(Str, Str)]) -> List<Text> {
  simulate(only: [], () => tasks.map(requests, ((connection, text)) => send(connection, text)))
}

pub fn receive(connection: Str) -> Text { write_bytes(connection, "", 1s).bytes().utf8_lossy() }

// All that a connection is sent from now until the server closes it.
pub fn last_words(connection: Str, text: Str = "") -> Text {
  reply = write_bytes_until(connection, text, 3s, _ => false)
  expect reply.is_closed()
  reply.bytes().utf8_lossy()
}

pub fn hello(handler: Str) -> Text { "HELLO {token_of(handler)}\n" }

// Opens the connection, and returns the board that it's sent.
pub fn sign_in_on(connection: Str, handler: Str) -> Text { send(connection, hello(handler)) }

// The connection is named after the handler.
pub fn sign_in(handler: Str) -> Text { sign_in_on(handler, handler) }

// ## Random commands, and what they should lead to

// Commands that handlers send without looking at the board, so many are refused or get in each
// other's way.
pub fn busy_commands(edit rng: random.Rng, handler: Str, dog: Str) -> List<Text> {
  spaces = ["k1", "k2", "hall", "lobby", "alley", "meadow"]
  List.filled_by(6, _ => {
    space = spaces[rng.below(spaces.size)]
    match rng.below(6) {
      0 => "DOG pip {space}\n"
      1 => "PASSED fire-door hall {dog}\n"
      2 => "CANCEL {handler}\n"
      else => "MOVE {dog} {space}\n"
    }
  })
}

pub type DiskState = working | slow | stuck | full

pub fn set_disk(disk: DiskState) {
  match disk {
    :working => {}
    :slow => set_disk_fault(:slow(400ms), optional: true)
    :stuck => set_disk_fault(:slow(20s), optional: true)
    :full => set_disk_fault(:full, optional: true)
  }
}

// The board that `with_rex_and_bo` sets up.
pub fn board_with_rex_and_bo() -> Board {
  example.board_with(
    [("rex", "k1"), ("bo", "k2")],
    [("ann", "k1"), ("ben", "k2"), ("cat", "outside")],
    foes: [("rex", "bo")],
  )
}

// Carries out a line on a board that no disk or network is behind, and returns its reply.
pub fn reply_to(edit board: Board, sender: Name, line: Str, disk: DiskState) -> Text {
  if line == "PING" { return "OK\n" }
  answer = example.send(edit board, sender, line)
  if example.is_refusal(answer) { return answer }
  if disk is :working | :slow { "OK\n" } else { "OK unsaved\n" }
}

pub fn is_reply(line: Str) -> Bool { line.words().first() is some("OK" | "ERR" | "FIRST") }

// What a handheld shows once it has been sent this.
pub fn shown_after(received: Str) -> Handheld {
  var handheld = Handheld {}
  for line in received.lines() {
    if not is_reply(line) { handheld.receive(line) }
  }

  handheld
}
