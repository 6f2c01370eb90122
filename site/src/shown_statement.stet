// A statement, with what a screen needs in order to put it in words.
import ../../share/rates { Amount }
import ../../share/statement { Line, Statement }
import ./wording

// Whether meals were laid out just now, or when they were submitted. Another claim that had one of
// them then may since have let it go.
pub type AsOf = now | submission

pub data ShownStatement { laid_out: Statement, as_of: AsOf, currency: Text }

pub fn ShownStatement.money(self, amount: Amount) -> Text { wording.money(amount, @currency) }

pub fn ShownStatement.outcome(self, line: Line) -> Text {
  match (line.outcome, @as_of) {
    (:paid, _) => @money(line.rate)
    (:provided, _) => "Provided"
    (:on_other_trip, :now) => "On another trip"
    (:on_other_trip, :submission) => "Was on another claim"
  }
}
