// Examples of RENAME, which check its updates and refusals as well as what's proved.
import ./example { at, board_with, send, send_all }
import ./updates

// Rxe and Bo are in the suite with Ann, and Max is in k1 with Ben. All get along until Ann sends
// these lines.
fn mistyped(lines: [Str]) -> Board {
  dogs = [("rxe", "suite"), ("bo", "suite"), ("max", "k1")]
  var board = board_with(dogs, [("ann", "suite"), ("ben", "k1")])
  send_all(edit board, "ann", lines)
  board
}

// The same, after a stay by a Rex who had this foe.
fn after_an_earlier_rex(foe: Str, lines: [Str]) -> Board {
  warning = "APART rex {foe}"
  stay: List<Str> = ["DOG rex k2", warning, "HOME rex"]
  mistyped(stay + lines)
}

const rxe_is_rex = "HOME rxe\nDOG rex suite social\n"

// ## What a renamed dog keeps

test "a renamed dog keeps its place and its temper, and its old name is free" {
  var board = mistyped([])
  for (line, changes) in [
    ("RENAME rxe rex", rxe_is_rex),
    ("MOVE rxe hall", "ERR no_such_dog\n"),
    ("DOG rxe k2", "DOG rxe k2 solo\n"),
    ("RENAME rxe zed", "HOME rxe\nDOG zed k2 solo\n"),
  ] {
    expect send(edit board, "ann", line) == changes
  }
}

test "a renamed dog keeps its foes, and so does its old name" {
  var board = mistyped(["APART rxe max"])
  expect send(edit board, "ann", "RENAME rxe rex") == "{rxe_is_rex}APART max rex\n"
  expect updates.whole_board(board).ends_with("\nAPART max rxe\nAPART max rex\nREADY\n")
  _ = send(edit board, "ann", "DOG max hall")
  expect send(edit board, "ann", "MOVE rex hall") == "FIRST hall foe_inside max\nERR blocked\n"
}

test "a renamed dog keeps a foe that has gone home" {
  var board = mistyped(["APART rxe max", "HOME max"])
  expect send(edit board, "ann", "RENAME rxe ace")
    == "HOME rxe\nDOG ace suite social\nAPART ace max\n"
}

test "a clearance goes on under the new name, with its dogs in the same order" {
  (asked, shown) = each(("rxe", "rex"), ("rxe,bo", "rex,bo"), ("bo,rxe", "bo,rex"))
  var board = mistyped(["MOVE {asked} lobby", "PASSED suite-door hall {asked}"])
  expect send(edit board, "ben", "RENAME rxe rex")
    == "HOME rxe\nDOG rex hall social\nROUTE ann {shown} hall fire-door lobby\n"
}

test "a renamed dog's clearance is as old as it was" {
  var board = mistyped(["MOVE rxe hall"])
  _ = send(edit board, "ben", "MOVE max hall")
  expect send(edit board, "ann", "RENAME rxe rex")
    == "{rxe_is_rex}ROUTE ann rex suite suite-door hall\n"
  expect send(edit board, "ann", "DOG bo hall")
    == "CANCELED ben blocked hall full 1\nDOG bo hall social\n"
}

test "a gate's report with the old name checks in a new dog" {
  var board = mistyped(["MOVE rxe hall", "RENAME rxe rex"])
  expect send(edit board, "ann", "PASSED suite-door hall rxe")
    == "CANCELED ann separated\nDOG rxe hall solo\nSTAFF ann hall\n"
}

test "renames that swap two names swap them back if they're sent again" {
  var board = board_with([], [("ann", "outside")])
  send_all(edit board, "ann", ["DOG rex k1", "DOG max k2"])
  for (rex_at, max_at) in [("k2", "k1"), ("k1", "k2")] {
    send_all(edit board, "ann", ["RENAME rex tmp", "RENAME max rex", "RENAME tmp max"])
    expect board.facts.dogs["rex"].space == at(rex_at)
    expect board.facts.dogs["max"].space == at(max_at)
  }
}

// ## Refusals

test "a refused rename is told the first reason that applies" {
  var board = mistyped([])
  for (words, reason) in [
    ("rxe", "arguments"),
    ("Rxe rex extra", "arguments"),
    ("rxe Rex", "bad_name"),
    ("rxe -", "bad_name"),
    ("rxe,bo rex", "bad_name"),
    ("rxe rex,ace", "bad_name"),
    ("zed Rex", "bad_name"),
    ("zed rex", "no_such_dog"),
    ("zed bo", "no_such_dog"),
    ("rxe bo", "name_taken"),
    ("rxe rxe", "name_taken"),
  ] {
    expect send(edit board, "ann", "RENAME {words}") == "ERR {reason}\n"
  }
}

test "a dog can't take the name of its foe" {
  (dog, foe) = each(("rxe", "max"), ("max", "rxe"))
  var board = mistyped(["APART rxe max"])
  _ = send(edit board, "ann", "HOME {foe}")
  expect send(edit board, "ann", "RENAME {dog} {foe}") == "ERR foes\n"
  expect board.facts.apart.keys() == [("max", "rxe")]
}

test "at the limit on pairs, a rename is refused only if it adds one" {
  start = mistyped(["APART rxe max"])
  var pairs = copy start.facts.apart.value
  pairs.add(("d1", "max"))
  for i in 2..10_000 { pairs.add(("d1", "d{i}")) }

  var board = Board(start.site.value, Facts { ..start.facts, apart: Frozen.of(pairs) })
  for (line, changes) in [
    ("RENAME rxe rex", "ERR too_many\n"),
    ("RENAME rxe bo", "ERR name_taken\n"),
    ("RENAME max d1", "ERR foes\n"),
    ("RENAME bo bob", "HOME bo\nDOG bob suite social\n"),
    ("ALLOW d1 d2", "ALLOW d1 d2\n"),
    ("RENAME rxe rex", "HOME rxe\nDOG rex suite social\nAPART max rex\n"),
    ("RENAME rex rxe", "HOME rex\nDOG rxe suite social\n"),
  ] {
    expect send(edit board, "ann", line) == changes
  }
}

// ## A new name that has foes from an earlier stay

test "a rename cancels the dog's route if the new name has a foe on it, or in its group" {
  var alone = after_an_earlier_rex("max", ["DOG max hall", "MOVE rxe hall"])
  expect send(edit alone, "ann", "RENAME rxe rex")
    == "CANCELED ann blocked hall foe_inside max\n{rxe_is_rex}"

  var group = after_an_earlier_rex("bo", ["MOVE rxe,bo hall"])
  expect send(edit group, "ann", "RENAME rxe rex") == "CANCELED ann foes\n{rxe_is_rex}"
}

test "a rename cancels the route of the new name's foe, if it leads to the dog" {
  var board = after_an_earlier_rex("max", ["HOME bo"])
  _ = send(edit board, "ben", "MOVE max suite")
  expect send(edit board, "ann", "RENAME rxe rex")
    == "CANCELED ben blocked suite foe_inside rex\n{rxe_is_rex}"
}

test "if a rename makes foes of two dogs whose routes meet, the older route goes on" {
  var board = after_an_earlier_rex("max", ["MOVE rxe hall"])
  _ = send(edit board, "ben", "MOVE max hall")
  is_ann_older = each(true, false)
  if is_ann_older {
    expect send(edit board, "ann", "RENAME rxe rex")
      == "CANCELED ben blocked hall foe_coming rex\n{rxe_is_rex}ROUTE ann rex suite suite-door hall\n"
  } else {
    for line in ["CANCEL ann", "MOVE rxe hall"] { _ = send(edit board, "ann", line) }
    expect send(edit board, "ann", "RENAME rxe rex")
      == "CANCELED ann blocked hall foe_coming max\n{rxe_is_rex}"
  }
}
