// The sentences that tell the player what a drop will do, and what came of it.
import ./rules/bay { Bay, Cove }
import ./rules/drift { Release }
import ./rules/haul { Haul }
import ./rules/intake_log { Clog }
import ./rules/kind { Kind }
import ./rules/reports { News }
import ./rules/survey { Refusal, Survey }
import ./rules/tide { TideTime }

pub fn advice(notes: Survey, kind: Kind, next_drop: Release?, chosen: Cove?, bay: Bay) -> Text {
  if notes.floats_left == 0 { return "All your floats are out. Choose a cove and name it." }
  if next_drop is some(drop) { return advice_on_drop(drop, notes, kind, bay) }
  if notes.answer is not none { return advice_by_night(kind) }
  if kind == :net { return advice_on_nets(notes, chosen) }
  if notes.drops.is_empty() {
    return "You're the harbor biologist, and one of these coves is the nursery. Choose a cove, or any spot of water, to aim your first float."
  }

  "A float reports at each high water, and the dotted line only joins its reports. Aim another, or name a cove."
}

fn advice_by_night(kind: Kind) -> Text {
  place = if kind == :net { "water outside the hatching" } else { "a cove, or any spot of water" }
  "Try a drop that you didn't make: choose {place}. It costs no stars."
}

fn advice_on_nets(notes: Survey, chosen: Cove?) -> Text {
  if chosen is some(cove) {
    return "{cove.name} is closed to floats, but you can name it or rule it out. To aim, choose water outside the hatching."
  }

  if notes.drops.is_empty() {
    return "The hatched coves are closed, so aim at open water. Each report has a haul: the first tide in which the swarm came within three cells. Stars are doubled."
  }

  "A report's flag is its haul: T and the first tide in which the swarm came near, or a dash if it never did. Lower hauls lead towards the nursery, and the lowest so far is gold."
}

fn advice_on_drop(drop: Release, notes: Survey, kind: Kind, bay: Bay) -> Text {
  if bay.waters.is_at_intake(drop.spot) { return Refusal.at_intake.message }
  if kind.closes(drop.spot, bay.marks()) { return Refusal.near_cove.message }
  if notes.drops.find(drop) is some(index) {
    return "Float {index + 1} went in just here at this hour. Another would go the same way."
  }

  if kind == :net {
    hour = tide.time_at(reports.first_report_tick(drop, kind)).hour
    return "This float will report six hours after its drop, and then every twelve, at hour {hour}. A drop at hour 0 shows the ebb, and one at hour 6 the flood."
  }

  match bay.coves.first_where(cove => cove.mark == drop.spot) {
    some(cove) if cove.hour == drop.hour => "{cove.name} empties at hour {cove.hour}. A float dropped then rides out as its jellyfish would."
    some(cove) => "{cove.name} empties at hour {cove.hour}, not hour {drop.hour}, so this float may not go where its jellyfish would."
    none => "Open water. One float here can test a route that several coves share, and the hour can change which way it goes."
  }
}

pub fn drop_text(drop: Release, coves: [Cove]) -> Text {
  place = coves.first_where(cove => cove.mark == drop.spot)?.name else "Open water"
  "{place}, hour {drop.hour}"
}

pub fn news_text(news: News) -> Text {
  match news {
    :drifting(number) => "Drifting, tide {number}…"
    :arrived(time) => "Intake in tide {time.tide}, hour {time.hour}"
    :lost(number) => "Lost at sea in tide {number}"
    :battery_flat => "Still adrift after {tide.tide_count} tides"
  }
}

pub fn haul_text(haul: Haul) -> Text {
  if haul is :tide(number) { "tide {number}" } else { "empty" }
}

// How an arrival compares with the clog.
pub fn timing(time: TideTime, clog: Clog) -> Str {
  claim (result == "Fits the log") == clog.covers(time)

  if time.tide < clog.first_tide { return "Too early" }
  if time.tide > clog.last_tide() { return "Too late" }
  if clog.first_hour <= time.hour <= clog.last_hour() { "Fits the log" } else { "Wrong hour" }
}
