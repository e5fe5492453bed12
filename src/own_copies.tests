// Takes steps such as `0>1`, or `0?1` for a guess, and `0+1` for a preload. Files 8 and 9 are the
// copies. Gives the asker's own copy, with a question mark if that's a guess.
fn own_copy_of(asker: Size, steps: Str) -> Text {
  requests = steps.words().map(step => Request {
    asker: step[0].to_digit(10) else panic("a digit"),
    answer: step[2].to_digit(10) else panic("a digit"),
    name: "libz.so",
    manner: if step[1] == '+' { :preloaded } else { :needed },
    is_guess: step[1] == '?',
  })

  own = Needs(10, requests).own_copy(asker, Set.of([8, 9]))
  "{own.file.map(file => "{file}") else "none"}{if own.is_guess { "?" } else { "" }}"
}

test own_copy_of {
  8, "8>9 9?8"             => "8"
  0, "0>1 1>8 0>9"         => "9"
  0, "0>1 1>0 1>8 8>9"     => "8"
  0, "0>1 8>0"             => "none"
  0, "0>1 0>2 1>8 2>9"     => "none"
  0, "0>1 0>2 1>8 2>8"     => "8"
  0, "0+9 0>1 1>8"         => "8"
  0, "0?1 1>8"             => "8?"
  0, "0?1 0>2 1>3 2>3 3>8" => "8"
  0, "0?8 0>1 1>8"         => "8?"
  0, "0>8 0?1 1>9"         => "8"
  0, "0?8 0?9"             => "none?"
}

type File = Int where 0 <= it < 5

// Follows every way of each length in turn, until one ends at a copy.
fn by_every_way(asker: Size, copies: Set<Size>, requests: [Request]) -> OwnCopy {
  var ends: Set<(Size, Bool)> = Set.of([(asker, false)])
  for _ in 0..5 {
    reached = copies.keys().filter(file => ends.has((file, false)) or ends.has((file, true)))
    if not reached.is_empty() {
      return OwnCopy {
        file: if reached.size == 1 { reached[0] } else { none },
        is_guess: reached.any(file => not ends.has((file, false))),
      }
    }

    ends = Set.of(ends.keys().flat_map(((file, is_guess)) => {
      requests
        .filter(each => each.asker == file)
        .map(each => (each.answer, is_guess or each.is_guess))
    }))
  }

  OwnCopy {}
}

test "the own copy is the one that trying every way finds" (
  steps: List<(File, File, Bool)>,
  drawn: (File, File),
) {
  requests = steps.map(((asker, answer, is_guess)) => {
    Request { asker, answer, name: "libz.so", manner: :needed, is_guess }
  })

  copies: Set<Size> = Set.of([drawn.0, drawn.1, 4])
  needs = Needs(5, requests)
  for asker in 0..5 {
    expect needs.own_copy(asker, copies) == by_every_way(asker, copies, requests)
  }
}
