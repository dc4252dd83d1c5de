// A week in one household, played a move at a time. The game's rules are the claims in the first
// half of this file, and most of them are on `Voyage.play`.
import json { Json }
import ./cat { Theft }
import ./finds { Find }
import ./floor { Deed, Emptying, Floor, Item, bin_size }
import ./geography { Charge, Day, Place, fare, full_charge }
import ./giants { Giant }
import ./household { Household }
import ./journal { Entry, Journal, Note, Sighting }
import ./laws
import ./senses { Sense, Source }
import ./story { Role, Scene }
import ./testimony
import ./whereabouts { Beliefs }

pub const trash_day = Day.friday

pub type Phase = daylight | dusk | over

pub type Move = sail(Place) | handle(Deed, Find) | dock | sleep
Move is Json

pub type Voyage {
  pub readonly home: Household,
  pub readonly floor: Floor,
  pub readonly journal: Journal = Journal(),
  pub readonly scene: Scene,
  pub readonly day: Day = :monday,
  pub readonly phase: Phase = :daylight,
  pub readonly robot_at: Place = :dock,
  pub readonly charge: Charge = full_charge,
  pub readonly is_cat_aboard: Bool = false,
  // What the robot has pushed today, in order.
  pub readonly pushed: List<Find> = [],
  // The journal has only the thefts that the robot could sense, and the plain story needs them all.
  pub readonly thefts: List<Theft> = [],
}
  claim @phase == :daylight or @robot_at == :dock
  claim @phase == :daylight or not @is_cat_aboard
  claim if @home.lair is none { not @is_cat_aboard and @thefts.is_empty() }
  // The scene that's being played is the one that the retelling will give for today.
  claim identical(@scene, @scene_on(@day))
  // What has been written in the journal is never changed or taken out.
  claim every method { (old @journal.entries).is_prefix_of(@journal.entries) }
  // Nor can a method that's added later write what no move could have.
  claim every pub method {
    any cause: Move { testimony.adds_only_news(old self, cause, self) }
  }
  // Looking about and taking notes changes nothing but the journal.
  claim every method except [play, wake, sail, end_day, let_cat_steal, sleep] {
    identical(self, Voyage { ..old self, journal: @journal })
  }

pub fn Voyage.new(home: Household) -> Voyage {
  claim never uses Journal.offer except [Voyage.write]
  claim identical(result.home, home)
  claim (result.day, result.phase, result.robot_at, result.charge) == (:monday, :daylight, :dock, 6)
  claim result.pushed.is_empty() and result.thefts.is_empty() and not result.is_cat_aboard

  // The floor has the household's own things, and only Monday's have fallen.
  claim result.floor.items.size == home.losses.size
  claim every i, item in result.floor.items {
    identical(item.thread, home.losses[i].thread)
      and item.falls_at == home.losses[i].place
      and item.spot
        == if item.thread.lost_on == :monday { laws.landing(item) } else { :not_yet_lost }
  }

  // The journal opens with Monday's falls, and all that it says is true.
  claim testimony.has_each_fall(result)
  claim every entry in result.journal.entries { testimony.is_true(result, entry) }

  scene = home.situation.story().scene(:monday, 0)
  var voyage = Voyage { home, floor: Floor(home.losses), scene }
  voyage.wake()
  voyage.study_paths()
  voyage
}

// Returns false, and changes nothing, if the move isn't allowed.
pub fn Voyage.play(edit self, move: Move) -> Bool {
  // A move is accepted exactly when the game allows it.
  claim result == laws.is_allowed(old self, move)
  claim if result { laws.takes_effect(old self, move, self) } else { identical(self, old self) }

  // The journal tells only of what this move brought about, by whatever way an entry got in, and it
  // misses nothing that happens to a lost thing.
  claim never uses Journal.offer except [Voyage.write]
  claim testimony.adds_only_news(old self, move, self)
  claim if result { testimony.misses_nothing(old self, move, self) }

  // A lost thing moves only for a cause: its fall, the robot's own deed, or a dusk.
  claim laws.changes_only_where_things_lie(old self, self)
  claim laws.explains_each_change(old self, move, self)
  claim laws.drops_each_on_its_morning(old self, self)
  claim laws.brings_nothing_back(old self, self)

  // People react to a lost thing only when it lies where they would see it, and then they always
  // do.
  claim laws.finds_only_what_is_seen(old self, self)
  claim if result and move == :dock { laws.overlooks_nothing(old self, self) }

  // How close the two people were on each morning so far is settled, and so is that day's scene.
  claim every days in 0..=Int(old @day) {
    @floor.warmth_after(days) == (old @floor).warmth_after(days)
  } by {
    laws.only_discoveries_count(old @floor, @floor, days)
  }

  // Everything swallowed stays in the bin until it's emptied.
  claim laws.keeps_bin_until_emptied(old self, result and move == :dock, self)

  // The cat moves at most one thing a day, only one that the robot pushed that day, and only to its
  // lair. It steals whenever it can, and takes what was pushed last.
  claim laws.steals_at_most_one(old @floor, @floor)
  claim laws.steals_only_what_was_pushed(old self, move, self)
  claim if result { laws.counts_pushes(old self, move, self) }
  claim if result { laws.records_theft(old self, move, self) }

  match move {
    :sail(place) if @can_sail_to(place) => @sail(place)
    :handle(deed, find) if @phase == :daylight => {
      if not @floor.handle(deed, find, @robot_at) { return false }
      if deed == :push { @pushed.push(find) }
      @notice(:touch, @robot_at, :did(deed, find))
    }
    :dock if @phase == :daylight => @end_day()
    :sleep if @phase == :dusk => @sleep()
    else => return false
  }

  true
}

pub fn Voyage.can_sail_to(self, place: Place) -> Bool {
  @phase == :daylight
    and place != @robot_at
    and place.stands_on(@day)
    and @fare_to(place) <= @charge
}

pub fn Voyage.fare_to(self, place: Place) -> Int {
  claim result == laws.cost(self, place)

  fare(@robot_at, place) + if @is_cat_aboard { cat.surcharge } else { 0 }
}

// What will become of the bin at dusk today.
pub fn Voyage.emptying_due(self) -> Emptying? {
  claim (result is not none) == (@day == :friday or @floor.count(:in_bin) == 3)

  if @floor.count(:in_bin) == bin_size { return :onto_floor }
  if @day == trash_day { :into_trash } else { none }
}

// The giants whose fresh tracks are where the robot stands.
pub fn Voyage.passers_by(self) -> List<Giant> {
  claim every giant: Giant {
    result.has(giant) == any role: Role {
      giant == testimony.giant_of(self, role) and @home.passes(role, @robot_at, @scene)
    }
  }

  @home.cast.those(role => @home.passes(role, @robot_at, @scene))
}

// How a day goes, given what was found on the days before it.
pub fn Voyage.scene_on(self, day: Day) -> Scene {
  @home.situation.story().scene(day, @floor.warmth_after(Int(day)))
}

// The only way into the journal, so whoever adds a kind of entry has to prove that it's true.
fn Voyage.write(edit self, entry: Entry) {
  proved require testimony.is_true(self, entry)
  claim identical(self, old self) or @journal.entries == old @journal.entries + [entry]

  @journal.offer(entry)
}

// ## The parts of a move
// No claim, invariant or `proved require` from here on is a rule of the game. Each is a step in the
// proofs of the rules above. The prover would get lost in a whole move at once, so each part tells
// its caller what it has done, sometimes in the same words as the rule that this leads to.

fn Voyage.wake(edit self) {
  proved require @robot_at == :dock and not @is_cat_aboard
  claim testimony.has_each_fall(self)
  claim @floor.items.size == old @floor.items.size
  claim every i, was in old @floor.items {
    is_due = was.spot == :not_yet_lost and was.thread.lost_on == @day
    identical(@floor.items[i], Item {
      ..was,
      spot: if is_due { laws.landing(was) } else { was.spot },
    })
  }

  @floor.drop_losses(@day)
  @notice(:touch, :dock, :woke)
  @take_in_scene()
  @listen_for_cat()
  fallen = @floor.items.filter(item => item.thread.lost_on == @day)
  for i, item in fallen {
    invariant every done in fallen[..i] { testimony.has_felt_fall(@journal, done.thread.find) }

    @notice(:tremor, item.falls_at, :fall(item.thread.find, item.spot is :in_view(_), i == 0))
  }
}

fn Voyage.sail(edit self, place: Place) {
  proved require @can_sail_to(place)
  claim laws.takes_effect(old self, :sail(place), self)
  claim testimony.adds_only_news(old self, :sail(place), self)
  claim testimony.misses_nothing(old self, :sail(place), self)

  is_first = not @journal.has_charted(place)
  was_cat_aboard = @is_cat_aboard
  @charge -= @fare_to(place)
  @robot_at = place
  if @home.lair == place { @is_cat_aboard = true }
  @notice(:sight, place, :landfall(is_first))
  if is_first { @study_paths() }
  @take_in_scene()
  if not was_cat_aboard {
    @listen_for_cat()
    if @is_cat_aboard { @notice(:sight, place, :boarded) }
  }

  @check_chart()
  @look_for_finds()
}

fn Voyage.listen_for_cat(edit self) {
  proved require not @is_cat_aboard or @home.lair == @robot_at

  lair = @home.lair else return
  @notice_once_a_day(Source { sense: :hearing, place: lair }, :purr)
}

// Only a cat can move a thing without the robot's knowing.
fn Voyage.check_chart(edit self) {
  claim testimony.adds_only(:finds, old self, self)

  lair = @home.lair else return
  charted = Beliefs(@journal).left_at(@robot_at)
  for item in copy @floor.items {
    invariant testimony.adds_only(:finds, old self, self)

    (find, is_here) = (item.thread.find, item.spot.is_at(@robot_at))
    if charted.has(find) {
      if not is_here { @notice(:sight, @robot_at, :gone(find)) }
    } else if is_here and @robot_at == lair and @journal.sighting_of(find) is not none {
      @notice(:sight, lair, :turned_up(find))
    }
  }
}

fn Voyage.look_for_finds(edit self) {
  claim testimony.adds_only(:finds, old self, self)
  claim testimony.has_each_find(self)

  underfoot = @floor.items.filter(item => item.spot.is_at(@robot_at))
  for i, item in underfoot {
    invariant every done in underfoot[..i] { testimony.has_met(@journal, done.thread.find) }
    invariant testimony.adds_only(:finds, old self, self)

    if @journal.sighting_of(item.thread.find) is none { @examine(item) }
  }
}

fn Voyage.study_paths(edit self) {
  regulars = @home.cast.those(role => @home.frequents(role, @robot_at))
  @notice(:sight, @robot_at, :paths(regulars))
}

fn Voyage.examine(edit self, item: Item) {
  proved require @floor.items.has(item) and testimony.lies_here(self, item)
  claim testimony.has_met(@journal, item.thread.find)

  thread = item.thread
  smells_of = @home.cast.giant(thread.owner)
  sighting = Sighting { find: thread.find, look: thread.look, nature: thread.nature, smells_of }
  @notice(:sight, @robot_at, :spotted(sighting))
}

fn Voyage.end_day(edit self) {
  proved require @phase == :daylight
  claim laws.takes_effect(old self, :dock, self)
  claim laws.steals_at_most_one(old @floor, @floor)
  claim laws.records_theft(old self, :dock, self)
  claim testimony.adds_only_news(old self, :dock, self)
  claim testimony.misses_nothing(old self, :dock, self)

  @robot_at = :dock
  @phase = :dusk
  @is_cat_aboard = false
  @let_cat_steal()
  if @emptying_due() is some(emptying) {
    @notice(:touch, :dock, :emptied(emptying, @floor.finds_in(:in_bin)))
    @floor.empty_bin(emptying)
  }

  @floor.let_people_look(@home, @day, @scene)

  // What's found today doesn't change today's scene.
  proof laws.only_discoveries_count(old @floor, @floor, Int(@day))
  @feel_for_discoveries()
}

fn Voyage.let_cat_steal(edit self) {
  proved require @robot_at == :dock

  // The rest of the dusk finds everything as it was, apart from what's stolen.
  claim identical(self, Voyage { ..old self, floor: @floor, thefts: @thefts, journal: @journal })
  claim @floor.items.size == old @floor.items.size
  claim every i, was in old @floor.items {
    identical(@floor.items[i], was)
      or (laws.tempts_cat(old self, was)
        and @home.lair is some(lair)
        and identical(@floor.items[i], Item { ..was, spot: :hidden(lair) }))
  }

  claim @floor.finds_in(:in_bin) == (old @floor).finds_in(:in_bin)

  // The cat's rules are repeated here because this is where they're proved. `end_day` and `play`
  // have only to show that the rest of the dusk doesn't undo them.
  claim laws.steals_at_most_one(old @floor, @floor)
  claim laws.records_theft(old self, :dock, self)
  claim testimony.has_hall_theft(old self, self)
  claim testimony.adds_only(:theft, old self, self)

  lair = @home.lair else return
  theft = @floor.let_cat_steal(@pushed, lair, @day, @scene) else return
  @thefts.push(theft)
  if theft.from == @robot_at {
    @notice(:sight, theft.from, :robbed(theft.find))
  } else {
    @notice(:hearing, theft.from, :scuffle)
  }
}

fn Voyage.feel_for_discoveries(edit self) {
  proved require @phase == :dusk
  claim testimony.adds_only(:treads, old self, self)
  claim testimony.has_each_halt(self)

  halts = @floor.items.filter_map(item => @halt_over(item))
  if halts.is_empty() { @notice(:tremor, :dock, :quiet_dusk) }
  for i, halt in halts {
    invariant every done in halts[..i] { @journal.entries.has(done) }
    invariant testimony.adds_only(:treads, old self, self)
    invariant every find: Find {
      testimony.has_met(@journal, find) == testimony.has_met(old @journal, find)
    }

    @write(halt)
  }
}

// What comes through the floor if someone has found this item today.
fn Voyage.halt_over(self, item: Item) -> Entry? {
  claim if item.spot is :found(discovery) and discovery.day == @day {
    result is some(halt) and halt.note is :halt(_, find, _, _) and find == item.thread.find
  }

  :found(discovery) = item.spot else return none
  if discovery.day != @day { return none }
  was_spotted = @journal.sighting_of(item.thread.find) is not none
  aftermath = item.thread.reaction_of(discovery.finder).heroic
  note = Note.halt(@home.cast.giant(discovery.finder), item.thread.find, was_spotted, aftermath)
  @entry(Source { sense: :tremor, place: discovery.place }, note)
}

fn Voyage.sleep(edit self) {
  proved require @phase == :dusk
  claim laws.takes_effect(old self, :sleep, self)
  claim testimony.adds_only_news(old self, :sleep, self)
  claim testimony.misses_nothing(old self, :sleep, self)

  tomorrow = @day.next() else {
    @phase = :over
    return
  }

  @scene = @scene_on(tomorrow)
  @day = tomorrow
  @phase = :daylight
  @charge = full_charge
  @pushed.clear()
  @wake()
}

fn Voyage.take_in_scene(edit self) {
  claim testimony.adds_only(:scene, old self, self)

  for sign in copy @scene.signs {
    invariant testimony.adds_only(:scene, old self, self)

    @notice_once_a_day(@scene.source_of(sign), :sign(sign.text))
  }
}

fn Voyage.notice(edit self, sense: Sense, place: Place, note: Note) {
  proved require testimony.is_happening(self, Source { sense, place }, note)

  @write(@entry(Source { sense, place }, note))
}

// This is for something that goes on all day, and is only worth writing down once.
fn Voyage.notice_once_a_day(edit self, source: Source, note: Note) {
  proved require testimony.is_happening(self, source, note)

  entry = @entry(source, note)
  if not @journal.has_told(entry) { @write(entry) }
}

fn Voyage.entry(self, source: Source, note: Note) -> Entry {
  Entry { day: @day, robot_at: @robot_at, source, note }
}
