// What moves on the chart: the robot as it sails, and the ripples and dust.
import ./art/layout { Pose }
import ./rules/geography { Place }

const chart_units_per_ms = 0.8

// Where the robot is while it's between places.
var under_way: Pose? = none

// The clock for ripples and dust. It stands still for people who've asked for less motion.
pub var seconds = 0.0

task keep_time {
  while not prefers_stillness() { @seconds = await Window.next_frame() / 1000.0 }
}

pub fn robot_pose(last_call: Place) -> Pose { @under_way else Pose { at: layout.berth(last_call) } }

// Returns when the robot has arrived.
pub fn cruise(from: Place, to: Place) {
  if prefers_stillness() { return }
  points = layout.course(from, to)
  duration = 400.0 + layout.length(points) / chart_units_per_ms
  start = await Window.next_frame()
  loop {
    part = (await Window.next_frame() - start) / duration
    if part >= 1.0 { break }
    @under_way = layout.pose_along(points, eased(part))
  }

  end_cruise()
}

pub fn end_cruise() { @under_way = none }

fn prefers_stillness() -> Bool { Window.matches_media("(prefers-reduced-motion: reduce)") }

fn eased(part: F64) -> F64 { part * part * (3.0 - 2.0 * part) }
