// README.md shows the code in demo/, which is what's tested and proved.

const readme: [u8] = embed "../README.md"
const gestures: [u8] = embed "../demo/gestures.stet"
const saving: [u8] = embed "../demo/saving.stet"

// The imports are left out, since a user's have a scope.
fn is_in_readme(code: [u8]) -> Bool {
  after_imports = code.find_bytes("pub ") else panic("the code declares nothing")
  readme.contains(code[after_imports..])
}

test "README.md shows the gestures that are tested" { expect is_in_readme(gestures) }

test "README.md shows the code that's tested and proved" { expect is_in_readme(saving) }
