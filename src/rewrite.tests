import ./lab { Lab }
import ./scan { Gap, Scan }

// With so few names and times, commands often meet the same run, tie or come out of order.
type SmallTime = Int where 0 <= it <= 9

type Step =
  | sample(time: SmallTime, value: i8)
  | blank(time: SmallTime, value: i8)
  | withdraw
  | close
  | forget

test "a lab's commands rebuild it exactly, with its samples in order" (steps: List<(Bool, Step)>) {
  var lab = Lab()
  for at, (is_first, step) in steps {
    (name, gap): (Name, Gap?) = if is_first { ("a", none) } else { ("b", 4) }
    command: Command = match step {
      :sample(time, value) =>
        :sample(name, "s{at}", Scan { time, intensities: [scan.Level(value)] })
      :blank(time, value) => :blank(name, Scan { time, intensities: [scan.Level(value)] })
      :withdraw => :withdraw(name, lab.runs.get(name)?.blanks.last()?.time else 0)
      :close => :close(name)
      :forget => :forget(name)
    }

    for next in [:open(name, 1, gap), command] {
      lab.restore(next) catch _ {}
    }

    var rebuilt = Lab()
    each_command(lab.runs, given => rebuilt.restore(given) catch refusal { panic(refusal.name) })
    expect rebuilt == lab and rebuilt.list(:samples(name)) == lab.list(:samples(name))
  }
}
