// The purchase, bid or answer whose dialog has been opened. It's kept here to outlive its button,
// which goes if the mushroom is sold or the bid ends. Each dialog's file says when it closes.
import ../../share/terms { Price }
import ../../src/bids { Lot }

// A Lot and a price are as they stood when the button was pressed.
pub type Trade = purchase(lot: Lot, price: Price) | bid(lot: Lot) | answer(bid_id: Int)

pub var trade: Trade? = none

pub fn open(chosen: Trade) { @trade = chosen }

pub fn close() { @trade = none }
