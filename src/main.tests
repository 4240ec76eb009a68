// Scenes about starting and stopping the server.
import server/scenarios {
  checkpoint, close, power_loss, run_command, send_sigterm, set_disk_fault, start, write_bytes,
  write_file,
}
import ./example
import ./scene {
  receive, send, send_all, sign_in, token_of, tokens_setting, with_rex_and_bo, with_server,
}

with scenarios

// The last version without groups wrote these, and was then killed. Their padding is cut off.
const old_state_0: [u8] = embed "../test/before-groups/state.0"
const old_state_1: [u8] = embed "../test/before-groups/state.1"

// ## Bad settings

test "the server won't start with a bad site file or a bad handler's name" {
  with_server(() => {
    typo = example.site_file.utf8_lossy().replace(`["k1", "hall"]`, `["k1", "hal"]`)
    write_file("typo.json", typo)
    bad_site = run_command("--listen 127.0.0.1:8091 --site typo.json")
    expect bad_site.exit_code == 2 and bad_site.stderr.contains("isn't in the file")

    bad_name = run_command("TOKENS=Ann:{token_of("ann")} --listen 127.0.0.1:8091 --site site.json")
    expect bad_name.exit_code == 2 and bad_name.stderr.contains("isn't a valid name")
  })
}

test "a token isn't logged, wherever it's put in a bad TOKENS" {
  with_server(() => {
    secret = "U2VjcmV0U2VjcmV0U2VjcmV0"
    parts = ["Ann", secret, ""]
    (name, token) = (each(parts), each(parts))
    pairs: Text = each("{name}:{token}", "ben:{secret},{name}:{token}", "{name},{token}")
    result = run_command("TOKENS={pairs} --listen 127.0.0.1:8091 --site site.json")
    expect result.exit_code == 2 and not result.stderr.contains(secret)
  })
}

test "the server won't start with more than 200 handlers" {
  with_server(() => {
    many = tokens_setting(List.filled_by(201, i => "h{i}"))
    result = run_command("{many} --listen 127.0.0.1:8091 --site site.json")
    expect result.exit_code == 2 and result.stderr.contains("200 handlers at most")
  })
}

test "a start that can't listen saves nothing, even if its roster drops a route" {
  with_rex_and_bo(() => {
    send_all("ann", ["MOVE rex lobby"])
    send_sigterm()
    result = run_command("{tokens_setting(["ben"])} --listen 192.0.2.1:8091 --site site.json")
    expect result.exit_code == 1

    start([])
    expect sign_in("cat").contains("\nROUTE ann rex ")
  })
}

// ## Starting with saved data

test "a second server can't use the same data, and doesn't disturb the first" {
  with_rex_and_bo(() => {
    expect run_command("--listen 127.0.0.1:8091 --site site.json").exit_code == 3
    expect send("ann", "PING\n") == "OK\n"
  })
}

test "a mistyped data folder starts an empty board, unless DATA_THERE is set" {
  with_server(() => {
    _ = sign_in("ann")
    send_all("ann", ["DOG rex k1"])
    mistyped = "--listen 127.0.0.1:8090 --site site.json --data dta"
    expect run_command("DATA_THERE=1 {mistyped}").exit_code == 2
    expect scenarios.read_file("dta/state.0") is none

    start(["DATA_THERE=1"])
    expect sign_in("ben").contains("\nDOG rex k1 solo\n")

    start("DATA_THERE=0 {mistyped}".words().map(word => copy word))
    board = sign_in("cat")
    expect board.ends_with("READY\n") and not board.contains("DOG")
  })
}

test "a board that was saved before there were groups still opens, with its route" {
  with_server(data_files: [("data/state.0", old_state_0), ("data/state.1", old_state_1)], () => {
    expect sign_in("ann").ends_with("""
      GATE side-gate porch meadow
      DOG bo suite social
      DOG max meadow social
      DOG rex suite social
      DOG zed paddock solo
      STAFF ann suite
      STAFF ben outside
      STAFF cat outside
      ROUTE ann rex suite suite-door hall
      READY

      """)
    send_all("ann", ["CANCEL ann"])
    expect send("ann", "MOVE rex,bo meadow\n")
      == "ROUTE ann rex,bo suite suite-door hall fire-door lobby green-gate meadow\nOK\n"

    power_loss()
    start([])
    expect sign_in("ben").contains("\nROUTE ann rex,bo suite ")
  })
}

test "a handler whose space has been taken out of the site starts outside, with no route" {
  with_server(() => {
    _ = sign_in("ann")
    send_all("ann", ["DOG rex k1", "STAFF ann k3", "MOVE - lobby"])
    send_sigterm()
    site_text = example.site_file.utf8_lossy()
    write_file("site.json", site_text.lines().filter(line => not line.contains("k3")).join("\n"))
    start([])
    board = sign_in("cat")
    expect board.contains("\nDOG rex k1 solo\nSTAFF ann outside\n") and not board.contains("ROUTE")
  })
}

test "a route that an edit of the site dropped doesn't come back when the edit is undone" {
  with_rex_and_bo(() => {
    send_all("ann", ["MOVE rex lobby"])
    write_file(
      "site.json",
      example.site_file.utf8_lossy().replace(`["k1", "hall"]`, `["k1", "k2"]`),
    )
    start([])
    expect not sign_in("cat").contains("ROUTE")

    close("cat")
    power_loss()
    write_file("site.json", example.site_file)
    start([])
    board = sign_in("cat")
    expect board.contains("GATE k1-door k1 hall\n") and not board.contains("ROUTE")
  })
}

test "the server won't start if the site file has lost a space that a dog is in" {
  with_rex_and_bo(() => {
    send_sigterm()
    write_file("site.json", example.site_file.utf8_lossy().replace("k2", "k9"))
    result = run_command("--listen 127.0.0.1:8090 --site site.json")
    expect result.exit_code == 2 and result.stderr.contains("no longer in the site file")
  })
}

// ## Shutting down

test "a shutdown doesn't wait for a handheld that's only listening" {
  with_rex_and_bo(() => {
    since = checkpoint()
    send_sigterm()
    expect since.exit_codes() == [0] and checkpoint().at - since.at < 1000
  })
}

test "a shutdown answers the lines that were waiting for the disk" {
  with_rex_and_bo(() => {
    set_disk_fault(:slow(400ms))
    _ = write_bytes("ben", "DOG bo hall\nDOG bo lobby\n", 50ms)
    send_sigterm()
    expect receive("ben") == "OK\nOK\n"
  })
}

test "a shutdown waits for a disk that's only slow" {
  with_rex_and_bo(() => {
    set_disk_fault(:slow(2s))
    expect send("ben", "DOG bo hall\n").ends_with("OK unsaved\n")
    since = checkpoint()
    send_sigterm()
    expect since.exit_codes() == [0]

    set_disk_fault(:ok)
    start([])
    expect sign_in("cat").contains("DOG bo hall social\n")
  })
}

test "a shutdown saves what couldn't be saved earlier" {
  with_rex_and_bo(() => {
    set_disk_fault(:full)
    expect send("ben", "DOG bo hall\n") == "DOG bo hall social\nOK unsaved\n"
    set_disk_fault(:ok)
    start([])
    expect sign_in("cat").contains("DOG bo hall social\n")
  })
}

test "a shutdown that can't save says so" {
  with_rex_and_bo(() => {
    set_disk_fault(:full)
    expect send("ben", "DOG bo hall\n").ends_with("OK unsaved\n")
    since = checkpoint()
    send_sigterm()
    expect since.exit_codes() == [1]
  })
}

test "a shutdown doesn't hang on a disk that's stuck" {
  with_rex_and_bo(() => {
    set_disk_fault(:slow(2h))
    expect send("ben", "DOG bo hall\n").ends_with("OK unsaved\n")
    since = checkpoint()
    send_sigterm()
    expect since.exit_codes() == [1] and checkpoint().at - since.at < 15_000
  })
}
