#!/bin/sh
# Proves programs that add the package, which can fail where its own proof passes (AGENTS.md says
# why). Run it from the package's folder, after any change to the code or its proofs.
set -e
package=$(pwd)
program=$(mktemp -d)
trap 'rm -rf "$program"' EXIT
cd "$program"
stet new . tool empty --name importing
stet add "$package" lab/wiring

# A user would be shown the package's warnings too.
expect_no_warnings() {
  if stet check -v 2>&1 | grep warning; then exit 1; fi
}

# This one makes every public call.
cat > src/main.stet <<'END'
must not panic

import lab/wiring { Wiring }
import lab/wiring/by_id { IdConnection, IdWiring }
import lab/wiring/synthetic { Anatomy }

fn main() {
  numbered = Wiring.new(9, synthetic.connections(Anatomy { neuron_count: 9, synapse_count: 20 }, 1))
  Console.print("{numbered.inputs(1)} {numbered.outputs(1)} {numbered.has_connection(1, 2)}")
  Console.print("{numbered.neuron_count} {numbered.connection_count()} {numbered.size_in_bytes()}")

  named = IdWiring.new([5, 19], [IdConnection { source: 5, target: 19 }])
  Console.print("{named.inputs(5)} {named.outputs(5)} {named.has_connection(5, 19)}")
  Console.print("{named.neuron_count} {named.connection_count()} {named.size_in_bytes()}")
  Console.print("{named.tree_bytes()} {named.id_bytes()} {named.id_ending_in("9")}")
}
END

stet prove --thorough
expect_no_warnings

# A roster that's read in could have any length, so this one checks it as README.md says.
cat > src/main.stet <<'END'
must not panic

import lab/wiring/by_id { IdWiring }

fn main() {
  roster = Env.args().filter_map(argument => argument.to_u64())
  if roster.size > 1 << 32 { return }
  Console.print("{IdWiring.new(roster, []).neuron_count}")
}
END

stet prove
expect_no_warnings
test "$(stet run -- 9 x 19 9)" = 2
