#!/bin/sh
# Proves a program that adds the package and makes every public call. That can fail where the
# package's own proof passes, since the program proves the claims that it relies on afresh, without
# proofs/found/. Run it from the package's folder, after any change to the code or its proofs.
#
# Its `must not panic` also fails if one of the package's `proved require` lines calls a closure or an
# ordinary function, even through a spec function, since it can't tell that those calls return. Put
# such a fact in a type's claim or a plain `require`. `stet prove` names the function, under Assumed.
set -e
package=$(pwd)
program=$(mktemp -d)
trap 'rm -rf "$program"' EXIT
cd "$program"
stet new . tool empty --name importing
stet add "$package" lab/wiring

cat > src/main.stet <<'END'
must not panic

import lab/wiring { Wiring }
import lab/wiring/by_id { IdConnection, IdWiring }
import lab/wiring/synthetic { Anatomy }

fn main() {
  numbered = Wiring.new(9, synthetic.connections(Anatomy { neuron_count: 9, synapse_count: 20 }, 1))
  Console.print("{numbered.inputs(1)} {numbered.outputs(1)} {numbered.has_connection(1, 2)}")
  Console.print("{numbered.neuron_count} {numbered.connection_count()} {numbered.size_in_bytes()}")

  named = IdWiring.new([5, 19], [IdConnection { source: 5, target: 19 }])
  Console.print("{named.inputs(5)} {named.outputs(5)} {named.has_connection(5, 19)}")
  Console.print("{named.neuron_count} {named.connection_count()} {named.size_in_bytes()}")
  Console.print("{named.tree_bytes()} {named.id_bytes()} {named.id_ending_in("9")}")
}
END

stet prove --thorough

# A user would be shown the package's warnings too.
if stet check -v 2>&1 | grep warning; then exit 1; fi
