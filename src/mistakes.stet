// What's wrong with something that she typed, in any form.

pub data Mistake { message: Text }

pub fn ask_which(first: Str, second: Str) -> Mistake {
  Mistake { message: "Is that {first} or {second}? Say which." }
}
