// The string work of a busy script, done once by direct calls and once on the machine. The answers
// go to standard output, and each part's best time to standard error.
//
//     stet build bench/load.stet -o tmp/load && tmp/load [ROUNDS [THOUSANDS_OF_ROWS]]

import ../strand { Strand }
import ./by_calls
import ./by_machine
import ./plan { Plan }

type Stopwatch { last: MonotonicTime, best: Map<Text, Duration> = Map() }

fn Stopwatch.lap(edit self, name: Str) {
  now = Clock.monotonic()
  edit best = @best.get_or_insert(name, now - @last)
  best = min(best, now - @last)
  @last = now
}

fn run_by_calls(plan: Plan, edit watch: Stopwatch) -> Text {
  var (report, copies) = by_calls.build(plan)
  watch.lap("calls: build")
  var (tally, lines) = by_calls.split(plan, report)
  watch.lap("calls: split")
  lines.sort_with((a, b) => a.compare(b) < 0)
  watch.lap("calls: sort")
  var escaped = by_calls.escape(plan, report)
  watch.lap("calls: escape")
  var document = by_calls.revise(plan)
  watch.lap("calls: edit")

  for edit line in lines { line.flatten() }
  report.flatten()
  escaped.flatten()
  document.flatten()
  hashes = [Int.wrap(report.hash()), Int.wrap(escaped.hash()), Int.wrap(document.hash())]
  var order: u64 = 0
  for line in lines { order = line.hash(order) }
  watch.lap("calls: flatten")
  "{report.size()} {total_size(copies)} {tally} {hashes}, sorted {order}"
}

fn run_by_machine(plan: Plan, edit watch: Stopwatch) -> Text {
  var (report, copies) = by_machine.build(plan)
  watch.lap("machine: build")
  tally = by_machine.split(plan, report)
  watch.lap("machine: split")
  escaped = by_machine.escape(plan, report)
  watch.lap("machine: escape")
  document = by_machine.revise(plan)
  watch.lap("machine: edit")

  size = report.size()
  hashes = by_machine.flatten_and_hash([report, escaped, document])
  watch.lap("machine: flatten")
  "{size} {total_size(copies)} {tally} {hashes}"
}

fn total_size(strings: [Strand]) -> Int { strings.sum(string => string.size()) }

fn number_argument(index: Int, default: Int) -> Int {
  arguments = Env.args()
  argument = arguments.get(index) else return default
  argument.to_int() else panic("an argument isn't a number")
}

fn main() {
  plan = Plan(thousands: number_argument(1, 500))
  var watch = Stopwatch { last: Clock.monotonic() }
  for _ in 0..number_argument(0, 5) {
    called = run_by_calls(plan, edit watch)
    watch.lap("calls: free")
    scripted = run_by_machine(plan, edit watch)
    watch.lap("machine: free")
    if not called.starts_with(scripted) { panic("the machine got {scripted}, and not {called}") }
    Console.print(called)
  }

  var total = 0s
  for name, time in watch.best {
    Log.line("{time.ms()} ms {name}")
    total += time
  }

  Log.line("{total.ms()} ms for a round")
}
