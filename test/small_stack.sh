#!/bin/sh
# Numbers a long rule on a thread with 128 KiB of stack, which is what threads get on Alpine Linux.
# Stet's own programs and tests have 64 MiB, so this takes a library and a host.
set -eu

folder=tmp/small_stack
rm -rf "$folder"
mkdir -p "$folder"

cat >"$folder/row.stet" <<'END'
import derivations { Grammar, Natural, Numbering, Refusal, Rule }

export fn round_trip(names: Size) -> Bool fails Refusal {
  grammar = Grammar<Char>.new("row", [
    Rule("row", List.filled(names, :name("cell"))),
    Rule("cell", [:token('x')]),
    Rule("cell", [:token('y')]),
  ])

  numbering = Numbering(grammar, names + 1)
  second = numbering.derivation(names + 1, Natural(1))
  numbering.number(second) == Natural(1) and numbering.sample(names + 1, () => 0).size() > names
}
END

stet build --lib python "$folder/row.stet" -o "$folder"
python3 -m zipfile -e "$folder"/*.whl "$folder/packages"

PYTHONPATH="$folder/packages" python3 -B - <<'END'
import threading
from concurrent.futures import ThreadPoolExecutor

import stet_row

threading.stack_size(128 * 1024)
with ThreadPoolExecutor(1) as thread:
    assert thread.submit(stet_row.round_trip, 800).result()
END
