// The week that's being played, and all that the player can do to it.
import ./motion
import ./rules/household { HouseNumber, Household }
import ./rules/record { Record }
import ./rules/theory { Theory }
import ./rules/voyage { Move }
import ./save

live record = save.shown.record

pub live house = @record.house
pub live has_cat = @record.has_cat
pub live has_begun = not @record.moves.is_empty()
pub live week = @record.replay()
pub live guess = if @week.phase == :over { @record.guess } else { none }

// A move counts once the robot has arrived, and any orders in the meantime are ignored.
pub action order(move: Move) {
  skip if running

  seen = save.shown
  match move {
    :sail(place) if @week.can_sail_to(place) => await motion.cruise(@week.robot_at, place)
    :dock => await motion.cruise(@week.robot_at, :dock)
    else => {}
  }

  var trial = seen.record.replay()
  if not trial.play(move) { return }
  save.extend(seen, Record { ..seen.record, moves: seen.record.moves + [move] })
}

pub fn propose(answer: Theory) {
  if @week.phase != :over or @record.guess is not none { return }
  save.extend(save.shown, Record { ..@record, guess: answer })
}

pub fn start_over(number: HouseNumber, with_cat: Bool) {
  if not save.replace(Record { house: number, has_cat: with_cat }) { return }

  // The guard alone would let a week's first sailing land in a new week at the same house.
  order.stop()
  motion.end_cruise()
}

pub fn start_again(with_cat: Bool) { start_over(@house, with_cat) }

// A household that's going through something other than this one is.
pub fn suggest_house() -> HouseNumber {
  loop {
    number = save.random_house()
    if Household(number).situation != @week.home.situation { return number }
  }
}
