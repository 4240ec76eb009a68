// Scenes about saving: what outlasts a crash, and what happens while the disk is slow or failing.
import server/scenarios { close, power_loss, set_disk_fault, start, wait, write_bytes }
import ./scene { receive, send, send_all, sign_in, with_mistyped_dog, with_rex_and_bo, with_server }

with scenarios

// ## After a crash

test "positions, pairs and routes survive a power failure" {
  with_rex_and_bo(() => {
    send_all("ann", ["MOVE rex meadow", "PASSED k1-door hall rex"])
    shown = sign_in("cat").lines().sorted().join("\n")

    power_loss()
    start([])
    for handler in ["ben", "cat"] { close(handler) }
    expect sign_in("cat").lines().sorted().join("\n") == shown
    _ = sign_in("ben")
    expect send("ben", "MOVE bo alley\n") == "FIRST hall foe_inside rex\nERR blocked\n"
  })
}

test "a handler takes two dogs out and home, and their clearance outlasts a crash" {
  with_server(() => {
    _ = sign_in("ann")
    send_all("ann", ["DOG rex suite", "DOG bo suite", "SOCIAL rex", "SOCIAL bo", "STAFF ann suite"])
    expect send("ann", "MOVE rex,rex hall\nMOVE rex, hall\nMOVE rex,bo porch\n")
      == "ERR same_dog\nERR bad_name\nERR too_narrow\n"
    expect send("ann", "MOVE rex,bo paddock\n")
      == "ROUTE ann rex,bo suite suite-hatch paddock\nOK\n"
    expect send("ann", "PASSED suite-hatch paddock bo,rex\n")
      == "ARRIVED ann\nDOG rex paddock social\nDOG bo paddock social\nSTAFF ann paddock\nOK\n"
    expect send("ann", "MOVE rex suite\n") == "FIRST paddock understaffed 1\nERR blocked\n"
    route = "ROUTE ann bo,rex paddock suite-hatch suite\n"
    expect send("ann", "MOVE bo,rex suite\n") == "{route}OK\n"

    power_loss()
    start([])
    expect sign_in("ben").ends_with("{route}READY\n")
  })
}

test "a renamed dog's pairs and route outlast a crash" {
  with_mistyped_dog(() => {
    send_all("ann", ["APART rxe max", "MOVE rxe,bo hall"])
    _ = receive("ben")
    route = "ROUTE ann rex,bo suite suite-door hall\n"
    expect send("ben", "RENAME rxe rex\n")
      == "HOME rxe\nDOG rex suite social\nAPART max rex\n{route}OK\n"

    power_loss()
    start([])
    close("ann")
    board = sign_in("ann")
    expect board.ends_with("\nAPART max rex\nAPART max rxe\n{route}READY\n")
    expect board.count("rxe") == 1
    expect send("ann", "PASSED suite-door hall rex,bo\n").starts_with("ARRIVED ann\n")
  })
}

test "a handler who picks up a dog is stopped short of its foe, and stays stopped after a crash" {
  with_server(() => {
    _ = sign_in("ann")
    send_all("ann", ["DOG rex k1", "DOG bo lobby", "STAFF ann k1", "MOVE - meadow"])
    _ = sign_in("ben")
    news = "CANCELED ann joined\nDOG rex hall solo\nSTAFF ann hall\n"
    expect send("ann", "PASSED k1-door hall rex\n") == "{news}OK\n" and receive("ben") == news

    power_loss()
    start([])
    close("ann")
    expect not sign_in("ann").contains("ROUTE")
    expect send("ann", "MOVE rex meadow\n")
      == "ROUTE ann rex hall back-door alley screen-door porch side-gate meadow\nOK\n"
  })
}

test "a change that's made while another is being saved gets its OK only once it's saved too" {
  with_rex_and_bo(() => {
    set_disk_fault(:slow(400ms))
    _ = write_bytes("ann", "DOG rex hall\n", 50ms)
    expect send("ben", "DOG bo lobby\n").ends_with("OK\n")

    power_loss()
    set_disk_fault(:ok)
    start([])
    expect sign_in("cat").contains("DOG bo lobby social\n")
  })
}

test "whatever fails, a report and its cancellation are saved together, and are kept after an OK" {
  with_rex_and_bo(() => {
    send_all("ann", ["MOVE rex lobby"])
    reply = simulate(() => send("ben", "DOG bo hall\n"))

    power_loss()
    start([])
    board = sign_in("cat")
    was_saved = board.contains("DOG bo hall") and not board.contains("ROUTE")
    was_dropped = board.contains("DOG bo k2") and board.contains("ROUTE ann rex")
    expect was_saved or (was_dropped and not reply.contains("OK\n"))
  })
}

// ## A slow or failing disk

test "while the disk is failing, a report is still accepted and still cancels a route" {
  with_rex_and_bo(() => {
    send_all("ann", ["MOVE rex lobby"])
    _ = receive("ben")
    set_disk_fault(each(:full, :error, :slow(20s)))

    news = "CANCELED ann blocked hall foe_inside bo\nDOG bo hall social\n"
    expect write_bytes("ben", "DOG bo hall\n", 50ms).bytes().starts_with(news)
    expect write_bytes("ann", "", 50ms).bytes() == news
    wait(3s)
    _ = receive("ben")
    expect send("ben", "DOG bo lobby\n") == "DOG bo lobby social\nOK unsaved\n"

    // It's saved once the disk is back, without being sent again.
    set_disk_fault(:ok)
    wait(1m)
    power_loss()
    start([])
    board = sign_in("cat")
    expect board.contains("DOG bo lobby social\n") and not board.contains("ROUTE")
  })
}

test "a handler who is waiting for a slow disk is still told at once to stop" {
  with_rex_and_bo(() => {
    set_disk_fault(:slow(20s))
    expect write_bytes("ann", "MOVE rex lobby\n", 50ms).bytes().starts_with("ROUTE ann rex")
    _ = write_bytes("ben", "DOG bo hall\n", 50ms)
    expect write_bytes("ann", "", 50ms).bytes()
      == "CANCELED ann blocked hall foe_inside bo\nDOG bo hall social\n"
    expect receive("ann") == "OK unsaved\n"
  })
}

test "a report isn't held up while its sender's earlier ones wait for a slow disk" {
  with_rex_and_bo(() => {
    send_all("ann", ["MOVE rex lobby"])
    set_disk_fault(:slow(20s))
    _ = write_bytes("ben", "STAFF ben k3\nSTAFF ben k2\nSTAFF ben hall\nDOG bo hall\n", 50ms)
    told_ann = write_bytes("ann", "", 50ms)
    expect told_ann.bytes().contains("CANCELED ann blocked hall foe_inside bo\n")
  })
}

test "once the disk is back, a change gets a plain OK again" {
  with_rex_and_bo(() => {
    set_disk_fault(:full)
    expect send("ben", "DOG bo hall\n").ends_with("OK unsaved\n")
    set_disk_fault(:ok)
    wait(1m)
    expect send("ben", "DOG bo lobby\n") == "DOG bo lobby social\nOK\n"
  })
}
