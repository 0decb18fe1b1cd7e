// The keyboards, dates and pledges that most tests use.
import time
import ../../share/pricing { Price, Quantity, breaks_of }
import ../../share/proposal { BoardName, Proposal }

pub fn board(name: BoardName = "Heron") -> Proposal {
  Proposal { name, pitch: "A quiet 65%.", breaks: breaks_of([(3, 400), (6, 320), (12, 250)]) }
}

pub fn two_breaks() -> Proposal {
  Proposal { ..board(), breaks: breaks_of([(5, 300), (8, 250)]) }
}

// Noon on a day of the month in which every scene starts. That's at 09:00 on the 1st.
pub fn march(day: Int) -> Moment {
  time.parse("2027-03-{day.zero_pad(2)}T12:00:00Z") else panic("March has no such day")
}

// With Eve, who didn't answer, 9 units earn the price of 250. Without her, 7 earn 300.
pub const three_pledges: [(Str, Quantity, Price)] = [
  ("ann", 3, 320), ("cy", 4, 400), ("eve", 2, 250),
]

// All but Flo are in, and 14 units earn the price of 250. Eve and Flo didn't answer.
pub const five_pledges: [(Str, Quantity, Price)] = [
  ("ann", 3, 320), ("bo", 2, 300), ("cy", 5, 400), ("eve", 4, 250), ("flo", 1, 200),
]
