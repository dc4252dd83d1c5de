// The saved week, which every tab shares, and the guard that keeps one tab from undoing another's.
//
// The player makes each choice about the save that's shown. If another tab saves before the choice
// is carried out, the choice is dropped. So a new button needs one or two things:
// - It saves by `extend` or `replace`, each of which refuses a choice that's out of date.
// - If it asks first, its question has to go when the save changes, by `shown` or by `watch`.
//   Otherwise a late yes would count as a choice about the new save.
import storage
import ./rules/household { HouseNumber, last_house }
import ./rules/record { Record }

// If the save turns unreadable, the page keeps the record that it had and adds a warning, so it
// takes both fields to notice every change.
pub data Snapshot { record: Record, is_unreadable: Bool }

var first_house = random_house()
var outside_saves = 0

live slot =
  storage.slot("voyage", Record { house: @first_house }, on.outside_change: @outside_saves += 1)

// A question that's never open while its own tab saves can be stopped by any change to this.
pub live shown = Snapshot { record: @slot.value, is_unreadable: @slot.is_unreadable }

// A dialog that can be opened during a sailing has to outlast the save at the sailing's end, which
// changes `shown` too. So it uses this, which tells only of other tabs' saves.
pub helper watch(on.outside_save) {
  var saves_told = @outside_saves

  task tell {
    run while @outside_saves != @saves_told

    @saves_told = @outside_saves
    on.outside_save()
  }
}

// The slot reports only the saves that it can read.
task count_unreadable_save {
  run while @slot.is_unreadable

  @outside_saves += 1
}

// Adds a move or a guess to the week that was `seen` when the player chose it. For a sailing, that
// was a while ago.
pub fn extend(seen: Snapshot, extended: Record) {
  if finds_newer_save() { return }

  // An unreadable save may be written over, but only by someone who had been warned of it.
  if @shown.is_unreadable and not seen.is_unreadable { return }

  // `change` runs this again if another tab saves at the same moment, so the test has to be inside.
  @slot.change(it => if it == seen.record { it = extended })
}

// Puts a new week in place of the one that's shown, and returns false if that's out of date. It's
// done as soon as it's chosen, so it needs no `seen`. It uses `set` because it keeps nothing of the
// old week, not even moves that are still waiting to be saved.
pub fn replace(fresh: Record) -> Bool {
  if finds_newer_save() { return false }
  @slot.set(fresh)
  true
}

// Whether another tab has saved something that this one hasn't shown yet, since the news takes a
// moment to come. Nobody has had the chance to choose to write over that.
fn finds_newer_save() -> Bool {
  before = copy @shown
  @slot.read_again()
  @shown != before
}

// The first household is drawn at random, so it has to be saved before any move is. This isn't the
// player's choice, so it never replaces anything: an unreadable save may be a newer version's.
task save_first_house {
  if @slot.found is none and not @slot.is_unreadable { @slot.set(@slot.value) }
}

pub fn random_house() -> HouseNumber { 1 + Random.below(last_house) }
