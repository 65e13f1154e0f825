// Random keys and random work, for the tests of what has to hold whatever she does.
import random
import ../tile { Tile }
import ./desk { Desk, approach, hall_gap }

pub const any_key = "hjklhjklhjklrrRMMttcxeenNgomDabvpuszfd?y2\r\r\r\r\t\x1b"

pub fn pick<T: Copy>(edit rng: random.Rng, choices: [T]) -> T { choices[rng.below(choices.size)] }

// Does one piece of work somewhere in the sample, and leaves any question unanswered.
pub fn do_anything(edit desk: Desk, edit rng: random.Rng) {
  hall = copy desk.app.hall()
  (tray, rack) = (pick(edit rng, hall.trays.keys()), pick(edit rng, hall.racks.keys()))
  desk.press("n".repeat(rng.below(3)))
  match rng.below(20) {
    0 | 1 => desk.press("p")
    2 | 3 => {
      start = pick(edit rng, ["{tray}", "J9"])
      desk.press_at(start, "t{pick(edit rng, ["jjjhh", "jjj", "kkk", "ll"])}\r")
      if desk.app.dialog is some(:form(_)) { desk.press("{1 + rng.below(3)}\r") }
    }
    4 => desk.press_at("{tray}", "x\r")
    5 | 6 => desk.press_at("{pick(edit rng, ["{tray}", "G10"])}", "c\r{1 + rng.below(4)}\r")
    7 => desk.press_at("{rack}", "r\t{pick(edit rng, ["1", "2", "2.8"])}\r")
    8 => desk.press("s\t\t{pick(edit rng, ["0", "0.5", "0.7"])}\r")
    9 => desk.press("s\t\t\t\x15{pick(edit rng, ["7 10 15", "6 7 8 9 10 12 15", "10 20"])}\r")
    10 => desk.press("o")
    11 | 12 => desk.press(pick(edit rng, ["a", "b"]))
    13 => desk.press("u")
    14 => desk.press(pick(edit rng, ["mCo {rng.below(9)}\r", "D"]))
    15 => desk.press("d{pick(edit rng, ["0", "2", "3.1", "hall"])}\r")
    16 => desk.press(pick(edit rng, [hall_gap("2"), hall_gap("0"), approach("0.6"), approach("2")]))
    17 | 18 => {
      from = pick(edit rng, [rack] + hall.pairs.map((_, pair) => pair.to))
      desk.move_rack("{from}", "{Tile { column: rng.below(13), row: rng.below(13) }}")
    }
    else => {
      desk.press_at("{rack}", "e")
      desk.press_at("{pick(edit rng, hall.racks.keys())}", "e")
      if desk.app.dialog is not none { desk.press("Echo\r") }
    }
  }
}
