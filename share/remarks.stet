// What an approver and a traveler say to each other about a meal.
import json { Json }
import ./meals { Slot }
import ./rates { Amount }

pub const max_length = 500

pub type RemarkText = Text where it.char_count() <= max_length, "Keep it to 500 characters."

// A question or an answer. `amount` is what was claimed for the meal at the time.
pub data Remark { slot: Slot, amount: Amount, text: RemarkText }

pub Remark is Json
