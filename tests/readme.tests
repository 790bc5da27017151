// README.md shows the code in demo/, which is what's tested and proved.

import ../demo/straighten

const readme: [u8] = embed "../README.md"
const first_program: [u8] = embed "../demo/straighten.stet"
const gestures: [u8] = embed "../demo/gestures.stet"
const saving: [u8] = embed "../demo/saving.stet"

// The imports before `from` are left out, since a user's have a scope.
fn is_in_readme(code: [u8], from: Str = "pub ") -> Bool {
  after_imports = code.find_bytes(from) else panic("the code declares nothing")
  readme.contains(code[after_imports..])
}

test "README.md shows the first program, and what it prints" {
  expect is_in_readme(first_program, from: "fn main")

  expect straighten.main() == 0
  printed = Console.print.calls.map(call => call.args.t).join("\n")
  expect readme.contains("```text\n{printed}\n```")
}

test "README.md shows the gestures that are tested" { expect is_in_readme(gestures) }

test "README.md shows the code that's tested and proved" { expect is_in_readme(saving) }
