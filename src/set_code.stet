// The code that tells one set of questions from another, whatever their folders are called.
import sha256 { Sha256 }

// There's no 0, O, 1 or I, since they're easily confused.
const alphabet = "23456789ABCDEFGHJKLMNPQRSTUVWXYZ"
const code_size = 6

// Returns a code such as K7M2QX, for these printed questions and these entries of the key.
pub fn of(questions: [Text], entries: [Text]) -> Text {
  var hash = Sha256.new()
  for texts in [questions, entries] {
    for text in texts {
      // The size keeps one text from running into the next.
      hash.add("{text.size}:")
      hash.add(text)
    }
  }

  var code = ""
  for byte in hash.digest()[..code_size] { code.push(alphabet[Int(byte) % alphabet.size]) }
  code
}

expect of(["ab", "c"], []) != of(["a", "bc"], [])

test "a code is six capitals or digits, without 0, O, 1 or I" (questions: [Text], entries: [Text]) {
  code = of(questions, entries)
  expect code.size == 6
  expect code.bytes.all(byte => byte is '2'..='9' | 'A'..='Z' and byte is not 'O' | 'I')
}
