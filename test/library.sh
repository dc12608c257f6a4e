#!/bin/sh
# Adds the library to a new project, and runs README.md's example there, just as it's written.
. test/common.sh

stet new user tool empty > /dev/null
cd user
stet add "$project" civic/levy_bill
awk '/^```/ { is_code = ($0 == "```stet"); next } is_code' "$project/README.md" > src/main.stet

stet run src/main.stet > ../printed
echo 309.00 | diff - ../printed
grep -qF '// 309.00' src/main.stet
