// A client's command is checked, then saved, and only then carried out.
import ./command { Command }
import ./folder { Folder }
import ./lab { Lab, carries_out }
import ./reply { Answer }

spec fn is_taken(answer: Answer) -> Bool { answer is :reply(reply) and reply is not :refused(_) }

// With a folder, this waits for the disk.
pub fn handle(take command: Command, edit lab: Lab, edit folder: Folder?) -> Answer {
  // A command is taken exactly when it passes the check and saving it doesn't fail.
  claim Lab.check(old lab, old command) called and Lab.check.calls.size == 1
  claim (result is :reply(:refused(refusal)) and refusal is not :not_saved) == Lab.check failed
  claim (result is :reply(:refused(:not_saved)) | :no_reply(:in_doubt)) == Folder.save failed
  claim result is not :no_reply(:ask_in_turn)

  // It's then carried out once, which is the only change and gives the reply.
  claim if is_taken(result) {
    carries_out(old command, old lab, lab)
  } else {
    identical(lab, old lab)
  }

  claim Lab.carry_out.calls.size == if is_taken(result) { 1 } else { 0 }
  claim before Lab.carry_out(was, given) { identical(was, old lab) and given == old command }
  claim every Lab.carry_out(now, _) returned reply {
    identical(now, lab) and result == :reply(reply)
  }

  // With a folder, a change is saved before it's made or logged. Nothing else is saved.
  claim (folder is none) == (old folder is none)
  claim if old folder is not none and is_taken(result) {
    Folder.save(_, old command) returned _
      or (old command is :close(name) and (old lab).runs.get(name) is some(run) and run.is_closed)
  }

  claim before Folder.save(_, saved) {
    saved == old command
      and Lab.check returned _
      and Folder.save never called
      and Lab.carry_out never called
  }

  lab.check(command) catch refusal { return :reply(:refused(refusal)) }
  if edit folder is some(open_folder) and not is_already_done(command, lab) {
    open_folder.save(command) catch failure {
      return if failure is :in_doubt { :no_reply(:in_doubt) } else { :reply(:refused(:not_saved)) }
    }
  }

  :reply(lab.carry_out(command))
}

// Closing a closed run has nothing to save, so it succeeds even on a full disk.
fn is_already_done(command: Command, lab: Lab) -> Bool {
  command is :close(name) and lab.runs.get(name) is some(run) and run.is_closed
}
