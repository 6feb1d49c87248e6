#!/bin/sh
# Builds a user's library for other languages. It has to be a project of its own that adds the
# package, since a file in this folder may export types that a user's can't.
set -eu

package=$PWD
project=$(mktemp -d)
trap 'rm -rf "$project"' EXIT
cd "$project"
cp "$package/package.stet" .
stet add "$package" local/derivations

cat >cells.stet <<'END'
import local/derivations {
  Derivation, Grammar, Natural, Numbering, Quota, QuotaRefusal, Quotas, Refusal, Rule,
  StandInRefusal,
}

fn cells() -> Grammar<Char> {
  Grammar("cell", [Rule("cell", [:token('x')]), Rule("cell", [:token('y')])])
}

export fn nth(number: u64) -> List<Size> fails Refusal {
  Numbering(cells(), 1).derivation(1, Natural(number)).rules
}

export fn demand(rule: Size) -> Bool fails Refusal | QuotaRefusal {
  Quotas(cells(), [Quota { rules: [rule], least: 1 }]).are_met_by(Derivation { rules: [0] })
}

export fn fill(rule: Size) -> List<Size> fails Refusal | StandInRefusal {
  stand_in = Derivation { rules: [rule] }
  cells().shrink_with_stand_ins(Derivation { rules: [0] }, [stand_in], _ => true).rules
}
END

cat >expected <<'END'
Refusal: the number isn't below the count of its size
QuotaRefusal: quota 0 has rule 2, which the grammar lacks
StandInRefusal: stand-in 0 isn't a whole derivation of a name
END

stet build --lib python cells.stet -o tmp/python
python3 -m zipfile -e tmp/python/*.whl tmp/packages
PYTHONPATH=tmp/packages python3 -B - >from_python <<'END'
import stet_cells as cells

for call, kind in [
    (cells.nth, cells.Refusal),
    (cells.demand, cells.QuotaRefusal),
    (cells.fill, cells.StandInRefusal),
]:
    try:
        call(2)
    except kind as refusal:
        print(f"{kind.__name__}: {refusal}")
END
diff expected from_python

stet build --lib rust cells.stet -o tmp/rust
mkdir tmp/rust/examples
cat >tmp/rust/examples/host.rs <<'END'
use stet_cells::{demand, fill, nth, stet::Error::Failed, DemandFailure, FillFailure};

fn main() {
    if let Err(Failed(refusal)) = nth(2) {
        println!("Refusal: {refusal}");
    }
    if let Err(Failed(DemandFailure::QuotaRefusal(refusal))) = demand(2) {
        println!("QuotaRefusal: {refusal}");
    }
    if let Err(Failed(FillFailure::StandInRefusal(refusal))) = fill(2) {
        println!("StandInRefusal: {refusal}");
    }
}
END
cargo run --quiet --offline --manifest-path tmp/rust/Cargo.toml --example host >from_rust
diff expected from_rust

# Every type that the package offers has to reach every host, unless it's generic or has private
# fields, which Stet rules out. A type that's added later is tried too.
sed -n 's/^pub type \([A-Za-z]*\) = .*/\1/p' "$package/derivations.stet" |
  grep -vxE 'Natural|Numbering|Quotas|QuotaNumbering' |
  awk 'BEGIN { print "import local/derivations as d" }
    { print "export fn echo_" NR "(value: d." $1 ") -> d." $1 " { value }" }' >echoes.stet

for host in python rust c js wasm; do
  stet build --lib "$host" echoes.stet -o "tmp/echoes_$host"
done
