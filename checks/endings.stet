// Looks up ids by their last digits among 100,000 neurons, and checks the answers and the times.
import ../by_id { EndingProblem, Id, IdWiring }

const neuron_count = 100_000
const timed_count = 1000

fn main() {
  published = List.filled_by(neuron_count, n => 720575940600000000 + 7 * u64(n))
  brain = IdWiring.new(published, [])
  check(brain, "600000007", :found(720575940600000007))
  check(brain, "600699993", :found(720575940600699993))
  check(brain, "600000008", :refused(:no_match))
  check(brain, "7", :refused(:ambiguous))
  if brain.id_bytes() != 1_200_000 { panic("the ids' size has changed") }

  time("ids that begin alike", published, digit_count: 9)
  time("ids that end alike", List.filled_by(neuron_count, n => u64(n) * 100_000_000_000_000), 19)
}

type Answer = found(Id) | refused(EndingProblem)

fn check(brain: IdWiring, text: Str, expected: Answer) {
  answer: Answer = :found(brain.id_ending_in(text)) catch e { :refused(e.problem) }
  if answer != expected { panic("wrong answer for {text}") }
}

// A lookup that succeeds is the slowest kind, since it has to rule out every other id. Each has its
// own text, or the compiler would do just one.
fn time(name: Str, roster: [Id], digit_count: Size) {
  brain = IdWiring.new(roster, [])
  start = Clock.monotonic()
  for id in roster.last_items(timed_count) {
    check(brain, "{id}".last_bytes(digit_count), :found(id))
  }

  lookup_time = (Clock.monotonic() - start) / timed_count
  Console.print("{name}: lookups in {lookup_time}")
  if lookup_time > 3ms { panic("the lookups were too slow") }
}
