// The words for each refusal.
part of view

pub fn refusal(reason: Refusal) -> Text { "! {advice(reason)}" }

fn advice(reason: Refusal) -> Text {
  match reason {
    :long_line => "That line is too long."
    :unknown => "That isn't a command. `help` lists them."
    :unknown_at_gate => "That isn't a command. Connect again, and type `join NAME`."
    :bad_join =>
      "Type `join NAME` or `join NAME STALL`. A name is 1 to {max_name_size} letters or digits."
    :bad_regulars => "Give a number from 0 to {max_regulars}, as in `regulars 2`."
    :bad_thump => "Name two melons from A to L, as in `thump A B`."
    :bad_overhear => "Give a thump's number, as in `overhear 3`."
    :long_list =>
      "That's more than ten. A list has 2 to {max_list_size} numbers, as in `overhear 6 2 4`."
    :bad_buy => "Name one melon from A to L, as in `buy A`."
    :not_joined => "Type `join NAME` first."
    :already_joined => "You're at a stall already."
    :name_taken => "Somebody at that stall has that name. Try another."
    :stall_full => "That stall is full. Open another with `join NAME STALL`."
    :too_busy => "Too many have just come and gone at that stall. Try again in a moment."
    :no_round => "Type `start` to begin a round first."
    :round_under_way => "A round is under way."
    :too_many_shoppers =>
      "A round has room for {max_shoppers} shoppers, counting people and regulars."
    :not_shopping => "You aren't shopping in this round."
    :not_your_turn => "It isn't your turn."
    :same_melon => "Thump two different melons."
    :sold => "That melon has been sold."
    :too_poor => "You can't afford that. Buying a melon needs no coins."
    :list_too_dear(needed, held) =>
      "That list needs {needed} coins in hand, and you have {held}. Try a shorter one."
    :no_such_thump => "There's no thump with that number. `look` lists them."
  }
}

expect max_list_size == 10  // The advice for a long list also says "ten".
