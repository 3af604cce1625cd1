// Makes up an insect-sized brain, and traces a signal from one neuron.
import ../synthetic { Anatomy }
import ../wiring { Neuron, Wiring }

// Returns how many neurons are first reached by each step downstream.
fn spread_from(brain: Wiring, start: Neuron, steps: Int) -> List<Int> {
  var seen = Set.of([start]), front: List<Neuron> = [start], reached = List<Int>()
  for _ in 0..steps {
    var next = List<Neuron>()
    for neuron in front {
      for target in brain.outputs(neuron) {
        if seen.has(target) { continue }
        seen.add(target)
        next.push(target)
      }
    }

    reached.push(next.size)
    front = next
  }

  reached
}

fn main() {
  anatomy = Anatomy { neuron_count: 100_000, synapse_count: 5_000_000 }
  brain = Wiring.new(anatomy.neuron_count, synthetic.connections(anatomy, 1))
  count = brain.connection_count()
  bits = F64(8 * brain.size_in_bytes()) / F64(count)
  Console.print("{count.with_commas()} connections take {bits.to_fixed(1)} bits each.")

  neuron: Neuron = 31_415
  inputs = brain.inputs(neuron)
  Console.print("Neuron {neuron} is fed by {inputs}.")
  Console.print("It feeds {brain.outputs(neuron)}.")

  mutual = inputs.count(source => brain.has_connection(neuron, source))
  Console.print("It feeds {mutual} of its {inputs.size} inputs back.")
  for step, reached in spread_from(brain, neuron, 3) {
    Console.print("Step {step + 1} downstream reaches {reached.with_commas()} more neurons.")
  }
}
