// The keyboard that most tests use, and short ways to get an interest check to each stage.
import ../share/pricing { breaks_of }
import ../share/proposal { BoardName, Proposal }

pub fn board(name: BoardName = "Heron") -> Proposal {
  Proposal { name, pitch: "A quiet 65%.", breaks: breaks_of([(3, 400), (6, 320), (12, 250)]) }
}
