test "each move can be spelled out" {
  expect parse("rotate 11 2", :first_shuffle) == :move(:shuffle(Shuffle { from: 11, to: 2 }))
  expect parse("trade 1 12", :first_shuffle) == :move(:shuffle(Shuffle { from: 1, to: 12 }))
  expect parse("swap 5", :swapping) == :move(:swap(5))
  expect parse("pass", :swapping) == :move(:pass)
  expect parse("  LOOK\t12 ", :looking) == :move(:look(12))
  expect parse("point 2, 5,9", :pointing) == :move(:point([2, 5, 9]))
  expect parse("?", :looking) == :help
  expect parse("Score", :looking) == :score
  expect parse("Quit", :looking) == :quit
}

test "bare numbers mean what the phase calls for" {
  expect parse("4 5", :second_shuffle) == :move(:shuffle(Shuffle { from: 4, to: 5 }))
  expect parse("4", :swapping) == :move(:swap(4))
  expect parse("4", :looking) == :move(:look(4))
  expect parse("4 5 6", :pointing) == :move(:point([4, 5, 6]))
}

test "just neighbors can be traded, and just arcs of up to four places rotated" {
  from: Place = each(1..=12)
  to: Place = each(1..=12)
  apart = (to - from).abs()
  if apart is 1 | 11 {
    expect parse("trade {from} {to}", :first_shuffle) == :move(:shuffle(Shuffle { from, to }))
  } else {
    expect parse("trade {from} {to}", :first_shuffle) fails :bad_trade
  }

  if apart is 1..=3 | 9..=11 {
    expect parse("rotate {from} {to}", :first_shuffle) == :move(:shuffle(Shuffle { from, to }))
  } else {
    expect parse("rotate {from} {to}", :first_shuffle) fails :bad_rotate
  }
}

test "a place has to be on the ring" {
  place = each("0", "13", "-1", "five", "99999999999999999999")
  expect parse("look {place}", :looking) fails :bad_place
}

test "each mistake has its own advice" {
  expect parse(each("", "dance", "pass 3"), :swapping) fails :unknown
  expect parse(each("rotate 3 3", "r 3 7", "12 4", "3"), :first_shuffle) fails :bad_rotate
  expect parse(each("trade 3 5", "trade 3 3", "t 3"), :first_shuffle) fails :bad_trade
  expect parse("swap 3 4", :swapping) fails :bad_swap
  expect parse("look", :looking) fails :bad_look
  expect parse("point 1 2 3 4", :pointing) fails :bad_point
}

test "a role is chosen by its name or its initial" {
  expect parse_role("Mother") == :mother
  expect parse_role(" t") == :thief
  expect parse_role("egg") is none
}

test "only next, or an empty line, goes on to the next night" {
  expect is_next(each("next", " NEXT ", "", " "))
  expect not is_next(each("n", "next 2", ",", "1"))
}

test "mind is a word alone, in capitals or not" {
  phase: Phase = each(:first_shuffle, :second_shuffle, :swapping, :looking, :pointing)
  expect parse(each("mind", "MIND", " Mind "), phase) == :mind
  expect parse(each("mind 3", "minds", "m"), phase) fails :unknown
}
