// What's saved when an interest check or a group buy closes. The fields are private, so code that
// holds a Survey can still learn only its winning runs. main.stet says what may ask for the rest.
import server/store
import ../share/pricing { PriceBreak }
import ../share/tally { Answer, BreakTotal }

pub type Results {
  answer_count: Size,
  totals: List<BreakTotal>,

  // The ids of those whose answers weren't counted. Accounts are disabled and enabled later too, so
  // only this can say. It's Frozen since each read of a Survey would otherwise copy it.
  left_out: Frozen<Set<Text>> = Frozen.of(Set()),
}

pub Results is store.Row

pub data Response { member_id: Text, answer: Answer }

pub fn Results.new(
  breaks: [PriceBreak],
  responses: [Response],
  take left_out: Set<Text>,
) -> Results {
  claim result.totals.size == breaks.size
  claim every i in 0..breaks.size {
    result.totals[i].wanted == responses.sum(it => {
      is_counted = not left_out.has(it.member_id) and it.answer.limit >= breaks[i].price
      if is_counted { Int(it.answer.quantity) } else { 0 }
    })
  }

  answers = responses.filter(it => not left_out.has(it.member_id)).map(it => it.answer)
  Results {
    answer_count: answers.size,
    totals: tally.count(breaks, answers),
    left_out: Frozen.of(left_out),
  }
}

// Everyone may know this much.
pub fn Results.winner(self) -> BreakTotal? { tally.winner(@totals) }

// Only that member may know this.
pub fn Results.leaves_out(self, member_id: Str) -> Bool { @left_out.has(member_id) }

// What the designer learns, and nobody else does.
pub data Report { answer_count: Size, totals: List<BreakTotal> }

pub fn Results.in_full(self) -> Report { Report { answer_count: @answer_count, totals: @totals } }

// All that a group buy's designer learns beyond the winner. It's none if a break won, since they
// then get names, and beside those the totals would give limits away.
pub fn Results.totals_if_short(self) -> List<BreakTotal>? {
  if @winner() is none { @totals } else { none }
}
