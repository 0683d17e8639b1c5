// Draws random requests, along with what the plain model says of them.
import random
import ../model { Model, Reading, Step }

pub const run_names: List<Text> = ["a", "b", "c"]
const sample_names: List<Text> = ["s", "t", "u", "v", "w"]

// Most steps are scans near the run's last blank, so runs get long, and times often tie or are too
// early. Blanks are at most 6 ms apart and values are multiples of 60, so no correction is rounded.
fn random_step(edit rng: random.Rng, last_blank_time: Int) -> Step {
  sample = sample_names[rng.below(sample_names.size)]
  reading = Reading {
    time: max(last_blank_time + rng.below(8) - 1, 0),
    values: List.filled_by(if rng.below(10) == 0 { 1 } else { 2 }, _ => 60 * (rng.below(99) - 49)),
  }

  match rng.below(24) {
    0 => :close
    1..=2 => :forget
    3..=5 => :open(reading.values.size, if rng.below(2) == 0 { none } else { 1 + rng.below(6) })
    6..=7 => :result(sample)
    8..=13 => :blank(reading)
    14..=16 => :withdraw(if rng.below(4) == 0 { reading.time } else { last_blank_time })
    else => :sample(sample, reading)
  }
}

// Lines to send, with the model's replies to them and its log.
pub data Script { lines: List<Text>, replies: List<Text>, log: List<Text> }

pub fn random_script(edit rng: random.Rng, edit lab: Model, steps: Size) -> Script {
  var lines = List<Text>(), replies = List<Text>(), log = List<Text>()
  for _ in 0..steps {
    run = run_names[rng.below(run_names.size)]
    step = random_step(edit rng, lab.last_blank_time(run) else 0)

    // Each step is followed by asking for all the samples of some run, and for the lists.
    asked = run_names[rng.below(run_names.size)]
    questions = sample_names.map(sample => Step.result(sample)) + [:list, :runs]
    for (name, next) in [(run, step)] + questions.map(question => (asked, question)) {
      effect = lab.take_step(name, next)
      lines.push(model.line(name, next))
      replies.push(effect.reply)
      log.append(effect.log)
    }
  }

  Script { lines, replies, log }
}
