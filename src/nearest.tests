import ./slips { slips_of }

type ShortWord = List<Letter> where it.size <= 5
type Letter = a | b | c

test "a slip is one letter added, dropped or changed, or two neighbors swapped, and nothing else" (
  typed: ShortWord,
  meant: ShortWord,
) {
  (one, other) =
    (typed.map(letter => letter.name).join(""), meant.map(letter => letter.name).join(""))
  slips = "abc".char_list().flat_map(letter => slips_of(other, letter))
  for text in [one] + slips {
    expect is_slip_for(text, other) == (text != other and slips.has(text))
  }
}

expect is_slip_for("sul\u{e9}n", "sulan")
