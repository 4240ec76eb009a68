// Scenes in which handlers share the board: what each handheld hears, and who wins a race.
import json
import random
import tasks
import server/scenarios { close, power_loss, start, wait, write_file }
import ./example
import ./scene {
  busy_commands, receive, send, send_all, send_at_once, shown_after, sign_in, sign_in_on,
  with_mistyped_dog, with_rex_and_bo, with_server,
}

with scenarios

// ## Who hears what

test "every handheld is shown a route, and is told at once when a report cancels it" {
  with_rex_and_bo(() => {
    route = "ROUTE ann rex k1 k1-door hall fire-door lobby\n"
    expect send("ann", "MOVE rex lobby\n") == "{route}OK\n"
    expect receive("ben") == route
    expect sign_in("cat").ends_with("{route}READY\n")

    wait(1h)
    news = "CANCELED ann blocked hall foe_inside bo\nDOG bo hall social\n"
    expect send("cat", "DOG bo hall\n") == "{news}OK\n"
    expect receive("ann") == news and receive("ben") == news
  })
}

test "a refusal goes only to its sender, whose connection stays open" {
  with_rex_and_bo(() => {
    send_all("ann", ["MOVE rex lobby"])
    _ = receive("ben")
    expect send("ben", "MOVE bo alley\r\nMOVE bo\nPING\n")
      == "FIRST hall foe_coming rex\nERR blocked\nERR arguments\nOK\n"
    expect receive("ann") == ""
  })
}

test "every handheld hears of a rename, and only its sender hears of a refused one" {
  with_mistyped_dog(() => {
    expect send("ann", "RENAME rxe\nRENAME rxe Rex\nRENAME zed bo\nRENAME rxe bo\n")
      == "ERR arguments\nERR bad_name\nERR no_such_dog\nERR name_taken\n"
    expect receive("ben") == ""

    news = "HOME rxe\nDOG rex suite social\n"
    expect send("ann", "RENAME rxe rex\n") == "{news}OK\n" and receive("ben") == news
  })
}

test "a dog can't take the name of a foe who has gone home, until the two are allowed together" {
  with_server(() => {
    _ = sign_in("ann")
    send_all("ann", ["DOG max k1", "DOG mack k2", "SOCIAL max", "SOCIAL mack", "APART max mack"])
    expect send("ann", "RENAME mack max\n") == "ERR name_taken\n"
    send_all("ann", ["HOME max"])
    _ = sign_in("ben")
    expect send("ann", "RENAME mack max\n") == "ERR foes\n" and receive("ben") == ""

    expect send("ann", "RENAME mack mac\n") == "HOME mack\nDOG mac k2 social\nAPART mac max\nOK\n"
    send_all("ann", ["DOG max hall", "SOCIAL max", "STAFF ann k2"])
    expect send("ann", "MOVE mac hall\n") == "FIRST hall foe_inside max\nERR blocked\n"

    send_all("ann", ["HOME max", "ALLOW mac max"])
    expect send("ann", "RENAME mac max\n") == "HOME mac\nDOG max k2 social\nOK\n"
  })
}

// ## A handheld that stops listening

test "a route stays held when its handheld drops out, until someone cancels it" {
  with_rex_and_bo(() => {
    send_all("ann", ["MOVE rex lobby"])
    close("ann")
    wait(1h)
    expect send("ben", "MOVE bo alley\n").ends_with("ERR blocked\n")
    send_all("ben", ["CANCEL ann", "MOVE bo alley"])
  })
}

test "a handheld that stops reading holds up nobody, and then is sent the whole board" {
  with_rex_and_bo(() => {
    dog = "a-dog-with-a-very-long-name"
    back_and_forth = "DOG {dog} meadow\nDOG {dog} paddock\n".repeat(50)
    for _ in 0..25 { expect send("ann", back_and_forth).count("OK\n") == 100 }
    send_all("ann", ["DOG bo k3"])

    (_, latest) = receive("ben").cut_text("BOARD\n")
    expect latest is some(board) and board.contains("DOG bo k3") and board.ends_with("READY\n")
  })
}

// ## Handlers who act at once

test "when two foes' handlers ask for the hall at once, only one gets it" {
  with_rex_and_bo(() => {
    replies = send_at_once([("ann", "MOVE rex lobby\n"), ("ben", "MOVE bo alley\n")])
    expect replies.count(reply => reply.contains("OK\n")) == 1
    expect replies.count(reply => reply.contains("ERR blocked\n")) == 1
  })
}

test "when two handlers ask to leave a yard at once, one has to stay" {
  with_rex_and_bo(() => {
    send_all("ann", ["DOG rex meadow", "STAFF ann meadow", "STAFF ben meadow"])
    _ = receive("ben")
    replies = send_at_once([("ann", "MOVE - lobby\n"), ("ben", "MOVE - lobby\n")])
    expect replies.count(reply => reply.contains("OK\n")) == 1
    expect replies.count(reply => reply.contains("FIRST meadow understaffed 1\n")) == 1
  })
}

test "when a group asks for a yard as its only handler asks to leave, one has to wait" {
  with_server(() => {
    write_file("site.json", json.encode(example.wide_plan()))
    start([])
    _ = sign_in("ann")
    send_all("ann", ["PASSED fire-door lobby a,b,c", "SOCIAL a", "SOCIAL b", "SOCIAL c"])
    send_all("ann", ["STAFF ben meadow"])
    _ = sign_in("ben")

    replies = send_at_once([("ann", "MOVE a,b,c meadow\n"), ("ben", "MOVE - porch\n")])
    expect replies.count(reply => reply.contains("OK\n")) == 1
    expect replies.count(reply => reply.contains("FIRST meadow understaffed 1\n")) == 1
  })
}

test "when two handlers give two dogs one name at once, only one dog gets it" {
  with_mistyped_dog(() => {
    replies = send_at_once([("ann", "RENAME rxe rex\n"), ("ben", "RENAME max rex\n")])
    expect replies.count(reply => reply.contains("OK\n")) == 1
    expect replies.count(reply => reply.contains("ERR name_taken\n")) == 1
    expect shown_after(sign_in("cat")).dogs.values().sorted() == ["k1", "suite", "suite"]
  })
}

test "a report that races a request leaves no route standing through the foe" {
  with_rex_and_bo(() => {
    replies = send_at_once([("ann", "MOVE rex lobby\n"), ("ben", "DOG bo hall\n")])
    told_ann = replies[0] + receive("ann")
    expect told_ann.contains("CANCELED ann") or told_ann.contains("ERR blocked")
    expect replies[1].contains("OK\n") and not sign_in("cat").contains("ROUTE")
  })
}

test "when three handlers work at once, all see the same board, and it's always safe" (seed: u64) {
  set_time_limit(120s)
  with_rex_and_bo(() => {
    var rng = random.new(seed)
    for handler in ["ann", "ben"] { close(handler) }
    shifts = [("ann", "rex"), ("ben", "bo"), ("cat", "-")].map(((handler, dog)) => {
      (handler, sign_in(handler), busy_commands(edit rng, handler, dog))
    })

    heard = simulate(only: [], () => tasks.map(shifts, ((handler, board, lines)) => {
      var received = copy board
      for line in lines {
        received.add(send(handler, line))
        shown = shown_after(received)
        expect shown.is_safe(shown.walks.values())
      }

      received
    }))

    latest = shown_after(sign_in_on("newcomer", "cat"))
    for i, (handler, _, _) in shifts { expect shown_after(heard[i] + receive(handler)) == latest }

    power_loss()
    start([])
    expect shown_after(sign_in_on("restarted", "cat")) == latest
  })
}
