test "each move can be spelled out" {
  expect parse_move("rotate 11 2", :first_shuffle) == :shuffle(Shuffle { from: 11, to: 2 })
  expect parse_move("trade 1 12", :first_shuffle) == :shuffle(Shuffle { from: 1, to: 12 })
  expect parse_move("swap 5", :swapping) == :swap(5)
  expect parse_move("pass", :swapping) == :pass
  expect parse_move("  LOOK\t12 ", :looking) == :look(12)
  expect parse_move("point 2, 5,9", :pointing) == :point([2, 5, 9])
}

test "bare numbers mean what the phase calls for" {
  expect parse_move("4 5", :second_shuffle) == :shuffle(Shuffle { from: 4, to: 5 })
  expect parse_move("4", :swapping) == :swap(4)
  expect parse_move("4", :looking) == :look(4)
  expect parse_move("4 5 6", :pointing) == :point([4, 5, 6])
}

test "just neighbors can be traded, and just arcs of up to four places rotated" {
  from: Place = each(1..=12)
  to: Place = each(1..=12)
  apart = (to - from).abs()
  if apart is 1 | 11 {
    expect parse_move("trade {from} {to}", :first_shuffle) == :shuffle(Shuffle { from, to })
  } else {
    expect parse_move("trade {from} {to}", :first_shuffle) fails :bad_trade
  }

  if apart is 1..=3 | 9..=11 {
    expect parse_move("rotate {from} {to}", :first_shuffle) == :shuffle(Shuffle { from, to })
  } else {
    expect parse_move("rotate {from} {to}", :first_shuffle) fails :bad_rotate
  }
}

test "a place has to be on the ring" {
  place = each("0", "13", "-1", "five", "99999999999999999999")
  expect parse_move("look {place}", :looking) fails :bad_place
}

test "each mistake has its own advice" {
  expect parse_move(each("", "dance", "pass 3"), :swapping) fails :unknown
  expect parse_move(each("rotate 3 3", "r 3 7", "12 4", "3"), :first_shuffle) fails :bad_rotate
  expect parse_move(each("trade 3 5", "trade 3 3", "t 3"), :first_shuffle) fails :bad_trade
  expect parse_move("swap 3 4", :swapping) fails :bad_swap
  expect parse_move("look", :looking) fails :bad_look
  expect parse_move("point 1 2 3 4", :pointing) fails :bad_point
}

test "a role is chosen by its name or its initial" {
  expect parse_role("Mother") == :mother
  expect parse_role(" t") == :thief
  expect parse_role("egg") is none
}

test "each command is a word alone, in capitals or not" {
  expect parse_command(each("help", "h", "?")) == :help
  expect parse_command(each("mind", "MIND", " Mind ")) == :mind
  expect parse_command("Score") == :score
  expect parse_command(each("Quit", "q")) == :quit
  expect parse_command(each("mind 3", "minds", "m")) is none
}

test "only next, or an empty line, goes on to the next night" {
  expect parse_command(each("next", " NEXT ", "", " ")) == :next
  expect parse_command(each("n", "next 2", ",", "1")) is none
}

test "a command, or a slip in typing one, is never read as a move" {
  line = each("help", "mind", "score", "next", "quit", "mind 3", "minds", "m")
  phase: Phase = each(:first_shuffle, :second_shuffle, :swapping, :looking, :pointing)
  expect parse_move(line, phase) fails :unknown
}

test "a move is never read as a command" {
  line = each("rotate 11 2", "trade 1 12", "swap 5", "pass", "look", "point 2, 5,9", "4", "4 5")
  expect parse_command(line) is none
}
