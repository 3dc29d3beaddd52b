// Why a turn, a bid or an answer is refused, in the words that the collector is shown.

pub table Refusal  | message: Str {
  not_dealt        | "The host hasn't dealt yet."
  game_over        | "This game is over."
  round_over       | "That round ended before your move arrived. Have a look, and choose again."
  already_moved    | "You've already had your turn in this round."
  no_such_mushroom | "There's no such mushroom in this game."
  not_yours        | "That isn't your mushroom."
  already_sliced   | "That mushroom has already been sliced."
  already_yours    | "That mushroom is already yours."
  sold             | "Someone else bought it first. You still have your coins and your turn."
  not_for_sale     | "That mushroom isn't for sale now."
  price_changed    | "Its price has changed since you saw it. You still have your coins and your turn."
  too_few_coins    | "You don't have enough coins for that."
  lot_changed      | "That mushroom has just been sold or sliced, so your bid wasn't made. Have another look."
  not_below_price  | "A bid has to be lower than the asking price."
  out_of_bids      | "You've made your three bids for this round."
  bid_gone         | "That bid has changed or gone since you saw it."
  not_your_bid     | "That isn't your bid."
  not_accepted     | "Only a mushroom's owner can accept a bid for it."
}
