// Compares the whole server with the plain model in model.tests.
import random
import server/scenarios { checkpoint, send_sigterm }
import ../main { with_compacting_server, with_server }
import ../model { Model }
import ./drawn { Script, random_script, run_names }
import ./helpers { Stop, replies_to, restart, scan_lines, send_sighup }

with scenarios

test "the server's replies and log agree with the model, over several runs" (seed: u64) {
  with_server(() => {
    var rng = random.new(seed), lab = Model()
    Script { lines, replies, log } = random_script(edit rng, edit lab, 120)

    // The model knows nothing of hang-ups, so these mustn't change any reply or line of the log.
    since = checkpoint()
    var got = List<Text>()
    for batch in lines.chunks(100 + rng.below(lines.size)) {
      got.append(replies_to(batch))
      send_sighup()
    }

    expect got.size == replies.size
    for i, line in lines { expect (line, got[i]) == (line, replies[i]) }
    expect since.log_lines() == log

    // A shutdown logs what closing every run would, in any order.
    stopping = checkpoint()
    send_sigterm()
    flagged = run_names.flat_map(run => lab.take_step(run, :close).log)
    expect scan_lines(stopping).sorted() == flagged.sorted()
  })
}

test "the model knows nothing of restarts, and the replies and log still agree with it" (
  seed: u64,
) {
  with_compacting_server(() => {
    var rng = random.new(seed), lab = Model()
    for _ in 0..6 {
      Script { lines, replies, log } = random_script(edit rng, edit lab, 20)
      since = checkpoint()
      got = replies_to(lines)
      expect got.size == replies.size
      for i, line in lines { expect (line, got[i]) == (line, replies[i]) }

      restart(Stop.all[rng.below(Stop.all.size)])
      expect scan_lines(since) == log
    }
  })
}
