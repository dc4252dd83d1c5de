// The week that's being played, and the robot's passage from one place to the next.
import storage
import ./art/layout { Point, Pose }
import ./rules/geography { Place }
import ./rules/household { HouseNumber, Household, last_house }
import ./rules/record { Record }
import ./rules/theory { Theory }
import ./rules/voyage { Move, Voyage }

const chart_units_per_ms = 0.8

var first_house = random_house()

// Counts the saves that other tabs have made, and none of this one's.
pub var outside_saves = 0

live saved =
  storage.slot("voyage", Record { house: @first_house }, on.outside_change: @outside_saves += 1)

// If the save turns unreadable, its value stays as it was, so it takes both to notice every change.
pub live so_far = (@saved.value, @saved.is_unreadable)
pub live is_save_unreadable = @saved.is_unreadable
pub live house = @saved.value.house
pub live has_cat = @saved.value.has_cat
pub live has_begun = not @saved.value.moves.is_empty()
pub live week = @saved.value.replay()
pub live guess = if @week.phase == :over { @saved.value.guess } else { none }

// Where the robot is while it's between places.
var under_way: Pose? = none

// The clock for ripples and dust. It stands still for people who've asked for less motion.
pub var seconds = 0.0

pub live pose = @under_way else Pose { at: layout.berth(@week.robot_at) }

// The first household is drawn at random, so it has to be saved before any move is. A save that
// can't be read may be a newer version's, and only a move replaces that.
task save_first_house {
  if @saved.found is none and not @saved.is_unreadable { @saved.set(@saved.value) }
}

// The slot reports only the saves that it can read.
task count_unreadable_save {
  run while @is_save_unreadable

  @outside_saves += 1
}

task keep_time {
  while not prefers_stillness() { @seconds = await Window.next_frame() / 1000.0 }
}

fn prefers_stillness() -> Bool { Window.matches_media("(prefers-reduced-motion: reduce)") }

// A move counts once the robot has arrived, and any orders in the meantime are ignored.
pub action order(move: Move) {
  skip if running

  (before, was_warned) = @so_far
  match move {
    :sail(place) if @week.can_sail_to(place) => await cruise_to(place)
    :dock => await cruise_to(:dock)
    else => {}
  }

  var trial = before.replay()
  if not trial.play(move) { return }

  // If the week has gone on in another tab, this order is out of date.
  if finds_newer_save() or (@is_save_unreadable and not was_warned) { return }
  @saved.change(it => if it == before { it.moves.push(move) })
}

pub fn propose(answer: Theory) {
  before = @saved.value
  if @week.phase != :over or before.guess is not none or finds_newer_save() { return }
  @saved.change(it => if it == before { it.guess = answer })
}

pub fn start_over(number: HouseNumber, with_cat: Bool) {
  if finds_newer_save() { return }
  order.stop()
  @under_way = none
  @saved.set(Record { house: number, has_cat: with_cat })
}

pub fn start_again(with_cat: Bool) { start_over(@house, with_cat) }

// Whether another tab has saved something that this one hasn't shown yet, since the news takes a
// moment to come. Nobody has had the chance to choose to write over that.
fn finds_newer_save() -> Bool {
  shown = copy @so_far
  @saved.read_again()
  @so_far != shown
}

// A household that's going through something other than this one is.
pub fn suggest_house() -> HouseNumber {
  loop {
    number = random_house()
    if Household(number).situation != @week.home.situation { return number }
  }
}

fn random_house() -> HouseNumber { 1 + Random.below(last_house) }

fn cruise_to(place: Place) {
  if prefers_stillness() { return }
  points = layout.course(@week.robot_at, place)
  duration = 400.0 + layout.length(points) / chart_units_per_ms
  start = await Window.next_frame()
  loop {
    part = (await Window.next_frame() - start) / duration
    if part >= 1.0 { break }
    @under_way = layout.pose_along(points, eased(part))
  }

  @under_way = none
}

fn eased(part: F64) -> F64 { part * part * (3.0 - 2.0 * part) }
