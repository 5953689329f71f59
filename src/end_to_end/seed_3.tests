// The first round of seed 3, which most tests play. Its street is Cuthbert, Sid, Gus, Opal, Colin,
// Vera, Nell, Thea and Hal. The first seat holds card D, and the second card E.

// Each of these follows its holder's name.
pub const card_a = "holds card A:\n  The baker hugged the goat at the manor five times.\n"
pub const card_b = "holds card B:\n  The baker's cousin kissed the miller at the mill twice.\n"
pub const card_d = "holds card D:\n  The goat's cousin hugged the miller in the barn six times.\n"
pub const card_e = "holds card E:\n  The baker hugged the miller's cousin in the church twice.\n"

const first_board: List<Text> = [
  "  A  The baker hugged the goat at the manor five times.",
  "  B  The baker's cousin kissed the miller at the mill twice.",
  "  C  The miller's cousin bit the goat in the church six times.",
  "  D  The goat's cousin hugged the miller in the barn six times.",
  "  E  The baker hugged the miller's cousin in the church twice.",
  "  F  The baker bit the miller at the forge three times.",
]

pub const notice_board = "The cards on the notice board:\n{first_board.join("\n")}\n"

// The `hopes` list, with each card's second line.
pub fn listing(bests: [Str]) -> Text {
  "What each card can still score:\n"
    + List.filled_by(6, card => "{first_board[card]}\n     At best {bests[card]}.\n").join("")
}

pub const hopes_at_start = listing([
  "7 points, by 2 3 4 7 9 8",
  "7 points, by 2 1 5 4 6 9",
  "7 points, by 1 5 6 3 7 8",
  "7 points, by 3 4 6 2 1 8",
  "7 points, by 1 4 6 2 7 9",
  "7 points, by 2 5 6 7 8 9",
])

pub const hopes_after_1_4 = listing([
  "4 points, by 2 3 7 8",
  "2 points, by 2 5 6 9",
  "4 points, by 6 3 7 8",
  "3 points, by 2 3 6 8",
  "7 points, by 6 2 7 9",
  "3 points, by 2 3 8 9",
])
