// How a script in test/ checks a rule, since only a test can use `expect`.

pub data Broken { rule: Text }

pub fn demand(holds: Bool, rule: Str) {
  if not holds { fail Broken { rule } }
}
