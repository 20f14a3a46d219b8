// What the player held at each tick of a job. The rules leave nothing to chance, so that's all it
// takes to repeat one.
import crc
import ./climber { Controls, ticks_per_second }

pub const longest = 10 * 60 * ticks_per_second

pub type Recording = List<Controls> where it.size <= longest

// A checksum, and then a letter for each stretch of the same controls, with its ticks if that's
// more than one. The checksum shows damage without playing the run through. It's no signature.
pub fn write(recording: [Controls]) -> Text {
  var body = "", held = 0
  for index, controls in recording {
    held += 1
    if recording.get(index + 1) == controls { continue }
    body.push(letter_for(controls))
    if held > 1 { body.add("{held}") }
    held = 0
  }

  "{checksum(body)}:{body}"
}

pub fn parse(text: Str) -> Recording? {
  body = try checked_body(text)
  var recording = List<Controls>(), at = 0
  while at < body.size {
    controls = try controls_for(body[at])
    end = body.bytes.skip(at + 1, digits)
    held = if end == at + 1 { 1 } else { try body.bytes[at + 1..end].parse_digits(10) }
    if held > longest - recording.size { return none }
    recording.grow_by(held, controls)
    at = end
  }

  Recording.of(recording)
}

pub fn is_undamaged(text: Str) -> Bool { checked_body(text) is not none }

fn checked_body(text: Str) -> Str? {
  (sum, some(body)) = text.cut(':') else return none
  if sum == checksum(body) { body } else { none }
}

fn checksum(body: Str) -> Text { crc.crc32(0, body).hex(8) }

const digits = ascii_set("0123456789")

fn letter_for(controls: Controls) -> u8 {
  claim controls_for(result) == controls

  'a' + u8((controls.run + 1) + 3 * (controls.pay_out + 1) + (if controls.kick { 9 } else { 0 }))
}

fn controls_for(letter: u8) -> Controls? {
  if letter is not 'a'..='r' { return none }
  code = Int(letter - 'a')
  Controls { run: code % 3 - 1, pay_out: code / 3 % 3 - 1, kick: code >= 9 }
}
