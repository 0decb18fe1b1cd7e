// What's saved when an interest check closes. The fields are private, so code that holds a Survey
// can still learn only its winning run. main.stet says what may ask for the rest.
import server/store
import ../share/pricing { PriceBreak }
import ../share/tally { Answer, BreakTotal }

pub type Results { answer_count: Size, totals: List<BreakTotal> }

pub Results is store.Row

pub fn Results.new(breaks: [PriceBreak], answers: [Answer]) -> Results {
  Results { answer_count: answers.size, totals: tally.count(breaks, answers) }
}

// Everyone may know this much.
pub fn Results.winner(self) -> BreakTotal? { tally.winner(@totals) }

// What the designer learns, and nobody else does.
pub data FullResults { answer_count: Size, totals: List<BreakTotal> }

pub fn Results.in_full(self) -> FullResults {
  FullResults { answer_count: @answer_count, totals: @totals }
}
