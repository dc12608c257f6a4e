#!/bin/sh
# Adds the library to a new project, and runs programs that use it there.
. test/common.sh

stet new user tool empty > /dev/null
cd user
stet add "$project" civic/levy_bill

# README.md's example, just as it's written.
awk '/^```/ { is_code = ($0 == "```stet"); next } is_code' "$project/README.md" > src/main.stet

stet run src/main.stet > ../printed
echo 309.00 | diff - ../printed
grep -qF '// 309.00' src/main.stet

# A user can read and write JSON, and tell the refusals apart.
cat > src/main.stet <<'END'
import json
import civic/levy_bill { NameError, Property, TaxArea, TooLarge }

fn print_bill(districts: Str) {
  area = json.decode_strict<TaxArea>(`{"districts": [` + districts + "]}")
  bill = levy_bill.calculate(Property { market_value: 1_000_000_000 }, area) catch e {
    match e {
      NameError(:repeated_district(name)) => Console.print("two of {name}")
      NameError(_) | TooLarge(_) => Console.print("{e}")
    }

    return
  }

  Console.print(json.encode(bill))
}

fn main() {
  print_bill("")
  print_bill(`{"name": "Fire", "levies": []}, {"name": "Fire", "levies": []}`)
  print_bill(`{"name": "Fire", "levies": [{"name": "A", "rate": 9e12, "is_under_ceiling": false}]}`)
}
END
stet run src/main.stet > ../printed
diff - ../printed <<'END'
{"assessed":1000000000.00,"requested_rate":0.000000,"districts":[],"total":0.00}
two of Fire
the values or rates are too large to add up exactly
END
