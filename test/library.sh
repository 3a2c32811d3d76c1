#!/bin/sh
# Adds the library to a new project, as its users would, and judges the example from there.
set -eu
library=$(cd "$(dirname "$0")/.." && pwd)
stet new user tool empty > /dev/null
cd user
stet add "$library" shop/disputes
cp "$library/examples/rules.json" "$library/examples/missing-parcel.json" src/

cat > src/main.stet <<'END'
import shop/disputes { Case, Rules }

const rules: [u8] = embed "rules.json"
const case: [u8] = embed "missing-parcel.json"

fn main() {
  verdict = disputes.judge(Rules.from_json(rules), Case.from_json(case))
  Console.print("{verdict.split.recommendation().name} {verdict.split.contested}")
  for exhibit in verdict.evidence { Console.print(exhibit.document.id) }
}
END

stet run src/main.stet > out
printf '%s\n' 'contest_in_part 8800' receipt-315 refund-88 parcel-A1 | diff - out
