// Every reason why a player's line can be refused. view_refusals.stet has the words for each.

pub type Refusal =
  // The line can't be read as a command.
  | long_line
  | unknown
  | unknown_at_gate
  | bad_join
  | bad_regulars
  | bad_thump
  | bad_overhear
  | long_list
  | bad_buy
  // The player can't join a stall, or has yet to.
  | not_joined
  | already_joined
  | name_taken
  | stall_full
  | too_busy
  // The stall can't do that now.
  | no_round
  | round_under_way
  | too_many_shoppers
  // The round doesn't allow the move.
  | not_shopping
  | not_your_turn
  | same_melon
  | sold
  | too_poor
  | list_too_dear(needed: Int, coins: Int)
  | no_such_thump
