// The cards that the last rebooking changed, for as long as they're offered for printing.
import ./rules/agenda { CardId }

pub var cards = List<CardId>()

pub fn offer(take changed: List<CardId>) { @cards = changed }

pub fn dismiss() { @cards = [] }
