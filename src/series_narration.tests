test verdict {
  Score { player: 3, computer: 1 }, 7 => "You win the match, 3 to 1. (seed 7)"
  Score { player: 0, computer: 2 }, 7 => "The computer wins the match, 2 to 0. (seed 7)"
  Score { player: 2, computer: 2 }, 7 => "The match is drawn, 2 to 2. (seed 7)"
}
