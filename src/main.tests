// These tests run the real main on a simulated network, disk and clock.
import server/scenarios { run_command, write_bytes, write_file }
import ./example

with scenarios

const tokens = "TOKENS=ann:ann-0123456789abcdef,ben:ben-0123456789abcdef,cat:cat-0123456789abcdef"

fn with_server(scenario: fn()) {
  scenarios.run(
    main,
    settings: ["--listen", "127.0.0.1:8090", "--site", "site.json", tokens],
    files: [("site.json", example.site_file)],
    scenario,
  )
}

// Sends text on the named connection, which stays open, and returns what arrives.
fn send(connection: Str, text: Str) -> Text {
  write_bytes(connection, text, 3s).bytes().utf8_lossy()
}

// Opens a connection that's named after the handler, and returns the board that it's sent.
fn sign_in(handler: Str) -> Text { send(handler, "HELLO {handler}-0123456789abcdef\n") }

test "a handheld that signs in is sent the map" {
  with_server(() => {
    board = sign_in("ann")
    expect board.starts_with("OK ann\nBOARD\nSPACE k1 kennel 1\n") and board.ends_with("\nREADY\n")
    expect board.contains("\nSPACE hall passage 2\n")
    expect board.contains("\nSPACE meadow yard 6 2\n")
    expect board.contains("\nGATE fire-door hall lobby\n")
  })
}

test "a client without a token is told nothing, and its later lines aren't run" {
  with_server(() => {
    for first_line in ["HELLO guess", "HELLO", "HELLO ann", "PING", ""] {
      reply = write_bytes("for {first_line}", "{first_line}\nHELLO ann-0123456789abcdef\n", 1s)
      expect reply.bytes() == "ERR sign_in\n" and reply.is_closed()
    }
  })
}

test "a line that's too long closes the connection" {
  with_server(() => {
    reply = write_bytes("ann", "HELLO {"x".repeat(600)}\n", 1s)
    expect reply.bytes() == "ERR too_long\n" and reply.is_closed()
  })
}

test "the server won't start with a bad site file or a bad handler's name" {
  with_server(() => {
    typo = example.site_file.utf8_lossy().replace(`["k1", "hall"]`, `["k1", "hal"]`)
    write_file("typo.json", typo)
    bad_site = run_command("--listen 127.0.0.1:8091 --site typo.json")
    expect bad_site.exit_code == 2 and bad_site.stderr.contains("isn't in the file")

    bad_name = run_command("TOKENS=Ann:0123456789abcdef --listen 127.0.0.1:8091 --site site.json")
    expect bad_name.exit_code == 2 and bad_name.stderr.contains("isn't a valid name")
  })
}
