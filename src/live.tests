import ./example

with Live = new(example.board_with([], []))

test "a handheld is sent what it missed, or the whole board if that's too much" {
  ann = sign_in("ann")
  for i in 0..300 { expect submit(ann, "DOG d{i} hall") == :accepted(i + 1) }

  expect catch_up(300) == CatchUp { lines: "", version: 300 }
  expect catch_up(298).lines == "DOG d298 hall solo\nDOG d299 hall solo\n"
  expect catch_up(44).lines == List.filled_by(256, i => "DOG d{44 + i} hall solo\n").join("")
  expect catch_up(43) == catch_up(none)
  expect catch_up(none).lines.starts_with("BOARD\n") and catch_up(none).lines.count("DOG ") == 300

  shown: Int? = each(none, 43, 44, 298, 300)
  expect catch_up(shown).lines.size <= max_catch_up_size(shown)
}
