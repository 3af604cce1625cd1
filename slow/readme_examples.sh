#!/bin/sh
# Does what a user would with each of README.md's examples: adds the package to a new program, proves
# and releases that, and compares what it prints with the example's comments. Each example starts
# from an empty cache, so this takes about 20 minutes. Run it from the package's folder.
set -e
package=$(pwd)
scratch=$(mktemp -d)
trap 'rm -rf "$scratch"' EXIT

example() {
  awk -v wanted="$1" '/^```/ { inside = /stet/ && ++count == wanted; next } inside' "$package/README.md"
}

# Each Console.print prints one line, which has to be its comment if it has one.
expect_comments() {
  awk 'NR == FNR { printed[++count] = $0; next }
    /Console.print/ {
      line = printed[++at]
      if (sub(/.*  \/\/ /, "") && line != $0) { print "printed " line ", not " $0; wrong = 1 }
    }
    END { exit wrong || at != count }' "$1" src/main.stet
}

for number in $(seq "$(grep -c '^```stet' README.md)"); do
  export STET_CACHE="$scratch/cache$number"
  for first_line in "" "must not panic" "must only panic explicitly"; do
    echo "Example $number: $first_line"
    cd "$(mktemp -d "$scratch/XXXXXX")"
    stet new . tool empty --name example
    stet add "$package" lab/wiring
    { echo "$first_line"; example "$number"; } > src/main.stet
    stet prove --thorough
    stet prove
    stet release -o out/example
    out/example > "$scratch/printed"
    expect_comments "$scratch/printed"
  done
done
