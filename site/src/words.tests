import ./rules/climber { Controls }
import ./rules/helpers { play, workshop_after }
import ./rules/pilot { Pilot }
import ./rules/rose { Seed }

expect clock(0) == "0:00"
expect clock(120 * 60 - 1) == "0:59"
expect clock(120 * 3725) == "62:05"

expect summary(Wall(:abbey, 7), Tally { ticks: 120 * 61, kicks: 30, cracks: 1 })
  == "Abbey window no. 7 took 1:01, with 30 kicks and 1 crack."

expect distance(-2.6, "left", "right") == "3 m left"
expect distance(0.4, "left", "right") is none
expect distance(-0.499, "left", "right") is none
expect distance(-0.5, "left", "right") == "1 m left"
expect distance(0.5, "left", "right") == "1 m right"
expect distance(1.499, "left", "right") == "1 m right"
expect distance(F64.nan(), "left", "right") is none

test "the advice leads to the opening, and then says to hold still" {
  var job = Job(Wall(:chapel, 1))
  expect advice(job) == "Kick off and pay out rope, to bound down to opening 1."
  _ = play(edit job, Controls { kick: true }, 0.1)
  expect advice(job) == "She'll come down at the ring. Steer it onto stone."
  _ = play(edit job, Controls {}, 1.0)

  // She's back at (-2.59, -4.92), and the opening is at (-3.10, -1.79).
  expect advice(job) == "Opening 1 is 1 m left and 3 m down."
  var pilot = Pilot()
  while not job.is_beside(0) { _ = job.step(pilot.controls(job)) }
  expect advice(job) == "Hold still, and she'll fit it."
  _ = play(edit job, Controls {}, 0.8)
  expect advice(job) == "The crew is lowering the next pane."
}

test "the lesson on the ring shows during her first three kicks" {
  var job = Job(Wall(:chapel, 1))
  for kick in 1..=4 {
    _ = play(edit job, Controls { kick: true }, 0.1)
    expect advice(job)
      == if kick <= 3 {
        "She'll come down at the ring. Steer it onto stone."
      } else {
        "Opening 1 is 1 m left and 3 m down."
      }

    _ = play(edit job, Controls {}, 1.0)
  }
}

test "if she hangs in an opening with empty hands, the advice is to find stone" {
  var job = Job(Wall(:chapel, 1))
  _ = play(edit job, Controls { pay_out: 1 }, 1.2)
  expect play(edit job, Controls {}, 0.8) == [:fitted(0)]
  _ = play(edit job, Controls { kick: true, pay_out: 1 }, 0.2)
  expect play(edit job, Controls {}, 0.8) == [:cracked(0)] and job.workshop.in_hand is none
  expect advice(job) == "No footing here. Haul in or pay out to reach stone."
}

// Reads the advice as a player would, and checks each direction in it, whatever the sentence.
fn expect_true_directions(job: Job) {
  sentence = advice(job).lower_ascii().replace(".", "").replace(",", "")
  words = sentence.split(' ').list()
  at = words.find_where(word => word == "opening") else return
  number = words[at + 1].to_int() else panic("the opening has no number")
  (from, to) = (job.climber.position, job.wall.rose.openings[number - 1].center)
  expect job.workshop.in_hand == number - 1
  if words.has("left") { expect to.x < from.x }
  if words.has("right") { expect to.x > from.x }
  if words.has("up") { expect to.y < from.y }
  if words.has("down") { expect to.y > from.y }
}

test "however she's played, an opening lies the way that the advice says" (
  church: Church,
  seed: Seed,
  moves: List<(Controls, u8)>,
) {
  set_time_limit(2m)

  // The advice is different for the first pane, and before the first kick.
  (fitted, may_kick) = (each(0, 5), each(false, true))
  var job = Job.resume(Wall(church, seed), workshop_after(fitted, church.panes), Tally {})
    else panic("the sizes match")
  for (controls, ticks) in moves {
    for _ in 0..ticks {
      _ = job.step(Controls { ..controls, kick: controls.kick and may_kick })
      expect_true_directions(job)
    }
  }
}

test "the first lesson comes and goes with the word \"down\" in the ordinary directions" {
  lesson = "Kick off and pay out rope, to bound down to opening 1."

  // These two take the same steps, but the veteran has kicked before.
  var novice = Job(Wall(:chapel, 1))
  var veteran =
    Job.resume(novice.wall, Workshop(13), Tally { kicks: 9 }) else panic("it has 13 panes")
  legs = [
    (Controls { run: -1 }, 1, lesson),
    (Controls { pay_out: 1 }, 6, "Opening 1 is 2 m right and 7 m up."),
    (Controls { run: -1, pay_out: -1 }, 6, lesson),
  ]

  for (controls, seconds, at_the_end) in legs {
    for _ in 0..(seconds * ticks_per_second) {
      _ = novice.step(controls)
      _ = veteran.step(controls)
      ordinary = advice(veteran)
      expect advice(novice) == if ordinary.ends_with(" down.") { lesson } else { ordinary }
    }

    expect advice(novice) == at_the_end
  }
}

test "if a job with no place resumes within reach of opening 1, she's rightly told to hold still" {
  var job = Job.resume(Wall(:chapel, 30), Workshop(13), Tally {}) else panic("it has 13 panes")
  expect advice(job) == "Hold still, and she'll fit it."
  expect play(edit job, Controls {}, 0.6) == [:fitted(0)]
}

test "every window's number can be typed" (seed: Seed) { expect read_seed("{seed}") == seed }
