import ./samples { declare, sample }

fn verdicts(rows: [Text]) -> (Bool, Bool) {
  input = sample("zip town", rows)
  rule = tables.rules_for(input, declare("zip > town"))[0]
  (passes(input, rule, excuse_locked: false), passes(input, rule, excuse_locked: true))
}

expect verdicts(["1 Ayr", "1 Ayr", "1 ?", "? Rye", "? Ely", "2 Rye"]) == (true, true)
expect verdicts(["1 Ayr", "2 Ely", "1 Rye"]) == (false, false)
expect verdicts(["1! Ayr!", "1! Rye!"]) == (false, true)
expect verdicts(["1! Ayr!", "1! Rye!", "1 Ayr!"]) == (false, false)
