// Why a word can be split into parts in only one way.
part of tongue

spec fn Tongue.begins_with_no_part(self, text: [u8]) -> Bool {
  every part: Part { not @spelling(part).bytes.is_prefix_of(text) }
}

proof fn spelling_one_more(tongue: Tongue, parts: [Part], last: Part) {
  claim tongue.spelled(parts + [last]) == tongue.spelled(parts) + tongue.spelling(last).bytes

  if parts.size > 0 { spelling_one_more(tongue, parts[1..], last) }
}

// Taking parts off the front of a word, for as long as there are any, finds those it was made from.
proof fn no_other_split(tongue: Tongue, found: [Part], rest: [u8], parts: [Part]) {
  require tongue.begins_with_no_part(rest)
  claim if tongue.spelled(found) + rest == tongue.spelled(parts) {
    found == parts and rest.size == 0
  }

  if tongue.spelled(found) + rest != tongue.spelled(parts) { return }
  if found.size > 0 and parts.size > 0 {
    // The first two letters settle the first part.
    prove found[0] == parts[0]
    no_other_split(tongue, found[1..], rest, parts[1..])
  }
}

proof fn one_reading(tongue: Tongue, a: [Word], b: [Word], texts: [Text]) {
  require tongue.spells(a, texts), tongue.spells(b, texts)
  claim a == b

  prove every at in 0..a.size { a[at] == b[at] } by { no_other_split(tongue, a[at], [], b[at]) }
}
