// The order and the load sheet call each piece by its name, so no two may read alike.
import unicode
import ./piece { Piece }

// Capitals don't tell two names apart, and nor do extra spaces, which a browser doesn't show.
pub fn name_key(name: Str) -> Text { unicode.name_key(name.words().list().join(" ")) }

pub spec fn are_distinct(pieces: [Piece]) -> Bool {
  every later in 0..pieces.size {
    every earlier in 0..later {
      name_key(pieces[earlier].name) != name_key(pieces[later].name)
    }
  }
}

// The name that's wanted, or if one of the others has it, that name with a number.
pub fn unused_name(wanted: Str, others: [Piece]) -> Text {
  claim every other in others { name_key(other.name) != name_key(result) }
  claim if every other in others { name_key(other.name) != name_key(wanted) } { result == wanted }

  taken = others.map(it => name_key(it.name))
  (start, last_word) = wanted.cut_last(' ')
  stem = if last_word?.to_int() is none { wanted } else { start }
  var name: Text = wanted, number = 1
  while taken.has(name_key(name)) {
    number += 1
    name = "{stem} {number}"
  }

  name
}

// Renames each piece whose name an earlier one has.
pub fn number_repeats(edit pieces: [Piece]) {
  claim are_distinct(pieces)

  for index in 0..pieces.size {
    invariant are_distinct(pieces[..index])

    key = name_key(pieces[index].name)
    if pieces[..index].any(it => name_key(it.name) == key) {
      pieces[index].name = unused_name(pieces[index].name, pieces)
    }
  }
}
