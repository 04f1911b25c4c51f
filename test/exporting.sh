#!/bin/sh
# A program that imports the package can pass each of its types on to another language.
command -v python3 > /dev/null || { echo "it needs python3" > "$SKIP_FILE"; exit 0; }
. test/support/importer.sh

cat > src/fares.stet <<'END'
import local/guardbits { Cap, KeySummary, NegativeValue, PackedInts, Selection }

export fn by_zone(fares: [Int], zones: [Int]) -> List<KeySummary> fails NegativeValue {
  PackedInts.of(fares).breakdown(PackedInts.of(zones))
}

// An array or a selection has private fields, so it goes inside a handle.
pub type Chosen { fares: PackedInts, selected: Selection }

export fn Chosen.new(fares: [Int], cap: Cap) -> Chosen fails NegativeValue {
  packed = PackedInts.of(fares)
  Chosen { selected: packed.at_most(cap), fares: packed }
}

export fn Chosen.total(self) -> i128 { @fares.total_at(@selected) }
END

# A new public type has to be added above.
types=$(public_source | awk '/^pub (type|data)/ { print $3 }')
test -n "$types"
for type in $types; do
  grep -v '^import' src/fares.stet | grep -qw "$type" || { echo "no export has $type"; exit 1; }
done

stet release src/fares.stet --lib python -o dist
python3 -m zipfile --extract dist/*.whl wheel
PYTHONPATH=wheel python3 - <<'END'
from stet_fares import Chosen, NegativeValue, by_zone

def entries(fares, zones):
    return [(e.key, e.count, e.total, e.least, e.greatest) for e in by_zone(fares, zones)]

assert entries([40, 7, 25, 7, 90, 25, 25, 3], [2, 9, 2, 0, 9, 9, 2, 5]) == [
    (0, 1, 7, 7, 7), (2, 3, 90, 25, 40), (5, 1, 3, 3, 3), (9, 3, 122, 7, 90)]

# A total can be too large for 64 bits.
most = 2**63 - 1
assert entries([most] * 3, [most] * 3) == [(most, 3, 3 * most, most, most)]

assert Chosen([40, 7, 25], 30).total() == 32

try:
    by_zone([-4], [0])
    raise AssertionError("a negative fare was stored")
except NegativeValue as refusal:
    assert refusal.value == -4
END
