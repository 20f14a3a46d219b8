fn recording_of(moves: [(Controls, u8)]) -> List<Controls> {
  moves.flat_map(((controls, ticks)) => List.filled(ticks % 12, controls))
}

test "a recording reads back exactly" (moves: List<(Controls, u8)>) {
  expect parse(write(recording_of(moves))) == recording_of(moves)
}

// Saves hold this text, so it mustn't change.
expect write([Controls {}, Controls {}, Controls { run: 1, pay_out: -1, kick: true }])
  == "1829a9db:e2l"

test "a recording that's been cut short or has a letter changed is refused" (
  moves: List<(Controls, u8)>,
  place: u16,
  letter: u8,
) {
  text = write(recording_of(moves))
  at = place % text.size
  changed = "{text[..at]}{Char(letter % 128)}{text[at + 1..]}"
  expect parse(text[..at]) is none and not is_undamaged(text[..at])
  expect is_undamaged(changed) == (changed == text)
    and (parse(changed) is none) == (changed != text)
}

test "text that's been made up is refused if it's nonsense or too long" {
  body = each("s", "7", "é", "e72001", "e72000f", "e99999999999999999999")
  expect parse("{checksum(body)}:{body}") is none
}

test "the busiest ten minutes take a byte a tick" {
  recording = List.filled_by(72_000, tick => Controls { kick: tick % 2 == 0 })
  expect write(recording).size == 72_009 and parse(write(recording)) == recording
}
