// A verdict could be spelled across two pieces that each have none. So each piece keeps a stronger
// rule, which joining can't break.
part of report

// No verdict is in the text, nor could one be if more came before or after it. The exception is
// one that would begin at the last letter, since the next piece is tested for the rest of that.
spec fn is_safe(text: [u8]) -> Bool {
  opaque
  text.size == 0
    or every at in -1..text.size - 1 { not any_verdict(word => agrees_at(text, at, word)) }
}

proof fn joined_is_safe(a: [u8], b: [u8]) {
  about is_safe(a + b)
  claim if is_safe(a) and is_safe(b) { is_safe(a + b) }

  if is_safe(a) and is_safe(b) and a.size > 0 and b.size > 0 {
    prove every at in -1..(a + b).size - 1 {
      not any_verdict(word => agrees_at(a + b, at, word))
    } by {
      agrees_with_parts(a, b, at, "genuine")
      agrees_with_parts(a, b, at, "fake")
      agrees_with_parts(a, b, at, "authentic")
      agrees_with_parts(a, b, at, "forge")
      agrees_with_parts(a, b, at, "tamper")
      agrees_with_parts(a, b, at, "original")
      agrees_with_parts(a, b, at, "real")
    }
  }
}

proof fn agrees_with_parts(a: [u8], b: [u8], at: Int, word: [u8]) {
  claim if agrees_at(a + b, at, word) { agrees_at(a, at, word) and agrees_at(b, at - a.size, word) }
}

proof fn safe_gives_no_verdict(text: [u8]) {
  claim if is_safe(text) { gives_no_verdict(text) }
}
