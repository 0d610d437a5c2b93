#!/bin/sh
# Adds the library to another project, as a user would, and runs the example there.
set -eu
library=$(cd "$(dirname "$0")/.." && pwd)

stet new user tool empty
cd user
stet add "$library" plays/stagings
sed 's|^import stagings|import plays/stagings|' "$library/examples/two_theaters.stet" > src/main.stet
stet run > printed
grep -qxF 'Offer a license to Lakefront Rep' printed
