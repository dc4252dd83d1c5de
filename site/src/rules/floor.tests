import ../stories/quarrel
import ./household { Person }

const scene = Scene { place: :desk, company: :alone(:lead), plain: "", signs: [] }

// All of the quarrel's finds have fallen by the sofa.
fn littered_floor() -> Floor {
  var floor = Floor(quarrel.tale.threads.map(thread => Loss { thread, place: :sofa }))
  for day in Day.all { floor.drop_losses(day) }
  floor
}

fn home_where_partner_haunts(place: Place) -> Household {
  Household {
    ..Household(1),
    lead: Person { name: "Ann", haunts: [] },
    partner: Person { name: "Ben", haunts: [place] },
  }
}

test "trouble falls in view, and the rest out of sight" {
  floor = littered_floor()
  expect floor.finds_in(:in_view(:sofa)) == [Find.mug_shard, Find.bank_slip]
  expect floor.count(:hidden(:sofa)) == 4
}

test "the hold takes two things and the bin takes three" {
  var floor = littered_floor()
  expect floor.handle(:keep, :pebble, :sofa) and floor.handle(:keep, :apology, :sofa)
  expect not floor.handle(:keep, :wedding_ring, :sofa)
  for find in [Find.pebble, Find.mug_shard, Find.bank_slip] {
    expect floor.handle(:swallow, find, :sofa)
  }

  expect not floor.handle(:swallow, :wedding_ring, :sofa)
  expect floor.handle(:keep, :wedding_ring, :sofa)
}

test "the robot can't reach across the room, or into its own bin" {
  var floor = littered_floor()
  expect not floor.handle(each(Deed.all), :pebble, :rug)
  expect floor.handle(:swallow, :pebble, :sofa)
  expect not floor.handle(each(Deed.all), :pebble, :sofa)
}

test "someone who passes finds what's in view, and walks past what's hidden" {
  var floor = littered_floor()
  floor.let_people_look(home_where_partner_haunts(:sofa), :tuesday, scene)
  discovery = Discovery { finder: :partner, place: :sofa, day: :tuesday }
  expect floor.finds_in(:found(discovery)) == [Find.mug_shard, Find.bank_slip]
  expect floor.count(:hidden(:sofa)) == 4
  expect floor.warmth_after(1) == 0 and floor.warmth_after(2) == -3
}

test "a thing in view stays there if nobody passes" {
  var floor = littered_floor()
  floor.let_people_look(home_where_partner_haunts(:bath), :tuesday, scene)
  expect floor == littered_floor()
}

test "emptying the bin leaves the hold alone" {
  var floor = littered_floor()
  expect floor.handle(:keep, :pebble, :sofa) and floor.handle(:swallow, :apology, :sofa)
  floor.empty_bin(:into_trash)
  expect floor.finds_in(:thrown_out) == [Find.apology]
  expect floor.finds_in(:in_hold) == [Find.pebble]
}
