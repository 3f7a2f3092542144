#!/bin/sh
# Checks that a program that imports the package can be released, with no proof work by its author.
# It has to prove the package's claims again, and doesn't get proofs/found/, so nothing in this
# folder shows that. Run it after any change to src/. It takes a few minutes.
set -eu

package=$(cd "$(dirname "$0")/.." && pwd)
work=$(mktemp -d)
trap 'rm -rf "$work"' EXIT

# Makes a project whose only source is this function's input, and goes into it.
new_project() {
  mkdir "$work/$1"
  cd "$work/$1"
  stet new . tool empty < /dev/null > /dev/null
  stet add "$package" school/hanparts < /dev/null > /dev/null
  cat > src/main.stet
}

# Releases the project with nothing from this machine's cache, and compares what it prints.
release_prints() {
  stet release --fresh
  test "$(out/main)" = "$1"
}

example=$(awk '/^```$/ && inside { exit } inside { print } /^```stet$/ { inside = 1 }' "$package/README.md")
answer=$(printf '沐 0\n淋 4\n湘 5')

echo "README.md's first example"
new_project example <<END
$example
END
release_prints "$answer"

echo "A program that only loads packed bytes and searches them"
new_project packer <<END
$(echo "$example" | sed '/^fn main/,$d')

fn main() { Stdout.write(hanparts.pack(characters)) }
END
stet build src/main.stet --dev -o packer > /dev/null
./packer > ../table.bin

new_project tablet <<'END'
import school/hanparts { Index, Piece }

const bytes: [u8] = embed "table.bin"

fn main() {
  pieces = [Piece { character: '水', position: :left }, Piece { character: '木' }]
  for each in Index.load(bytes).find(pieces, limit: 20) {
    Console.print("{each.character} {each.remaining}")
  }
}
END
cp ../table.bin src/
release_prints "$answer"

echo "All released."
