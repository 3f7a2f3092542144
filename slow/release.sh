#!/bin/sh
# Checks that a program that imports the package can be released, with no proof work by its author.
# It has to prove the package's claims again, and doesn't get proofs/found/, so nothing in this
# folder shows that. Run it after any change to src/. It takes a few minutes.
set -eu

package=$(cd "$(dirname "$0")/.." && pwd)
work=$(mktemp -d)
trap 'rm -rf "$work"' EXIT

# Makes a project whose only source is this function's input, and goes into it. It may give the
# package another scope.
new_project() {
  mkdir "$work/$1"
  cd "$work/$1"
  stet new . tool empty < /dev/null > /dev/null
  stet add "$package" "${2:-school/hanparts}" < /dev/null > /dev/null
  cat > src/main.stet
}

# Releases the project with nothing from this machine's cache, and compares what it prints.
release_prints() {
  stet release --fresh
  test "$(out/main)" = "$1"
}

example=$(awk '/^```$/ && inside { exit } inside { print } /^```stet$/ { inside = 1 }' "$package/README.md")
answer=$(printf '沐 0\n淋 4\n湘 5')

echo "README.md's first example"
new_project example <<END
$example
END
release_prints "$answer"

echo "A program that only loads packed bytes and searches them"
new_project packer <<END
$(echo "$example" | sed '/^fn main/,$d')

fn main() { Stdout.write(hanparts.pack(characters)) }
END
stet build src/main.stet --dev -o packer > /dev/null
./packer > ../table.bin

new_project tablet <<'END'
import school/hanparts { Index, Piece }

const bytes: [u8] = embed "table.bin"

fn main() {
  pieces = [Piece { character: '水', position: :left }, Piece { character: '木' }]
  for each in Index.load(bytes).find(pieces, limit: 20) {
    Console.print("{each.character} {each.remaining}")
  }
}
END
cp ../table.bin src/
release_prints "$answer"

# How long a proof takes depends on the program around it, so this one is unlike those.
echo "A program that takes its table as it runs, and has a claim that rests on the package's"
new_project tool zoo/hanparts <<'END'
import zoo/hanparts { Index, Piece }

fn first_few(table: Str, pieces: Str) -> List<hanparts.Match> {
  claim if succeeds { result.size <= 3 }

  Index.load(hanparts.pack(table)).find(pieces.char_list().map(character => Piece { character }), 3)
}

fn main() {
  for each in first_few(Env.get("TABLE") else "木 4\n林 ⿰木木", Env.get("PIECES") else "木木") {
    Console.print("{each.character} {each.remaining}")
  }
}
END
release_prints "林 0"

echo "Each of the package's claims, including those that no release needs"
stet prove deps --fresh

echo "All passed."
