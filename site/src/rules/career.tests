import ./chart { Spot }
import ./early_saves { EarlyVisit, early_save }
import ./fixtures { release_at, river }

const first = Edition { stamp: "first", nursery: 4, marks: [] }
const second = Edition { stamp: "second", nursery: 3, marks: [] }

fn drop_one(edit career: Career, number: BayNumber, edition: Edition) {
  career.drop_float(number, edition, release_at(20_000, 500), :cove, river(0.0))
}

test "stars add up over bays, and a second answer earns none" {
  var career = Career()
  career.name_nursery(1, first, 4)
  career.name_nursery(2, second, 0)
  career.name_nursery(2, second, 3)
  career.name_nursery(4, second, 3)
  expect career.stars() == 6 and career.first_open_bay() == 3
}

test "a second answer takes no stars away, even if the bay has changed since the first" {
  var career = Career()
  career.name_nursery(1058, first, 4)
  career.name_nursery(1058, second, 3)
  expect career.stars() == 3
}

test "each redrawing keeps the stars, even one that goes back to an earlier bay" {
  var career = Career()
  for index, edition in [first, second, first] {
    as_opened = json.decode<Career>(json.encode(career))
    expect as_opened == career and career.redraw(1, edition, as_opened) == (index > 0)
    expect career.notes_on(1, edition) == Survey() and career.stars() == 3 * index
    career.name_nursery(1, edition, edition.nursery)
  }
}

test "a survey with no stamp takes one with its next change" {
  var career = json.decode<Career>(early_save([EarlyVisit { number: 1, ruled_out: [2] }]))
  expect career.notes_on(1, second) is not none
  match each(0..3) {
    0 => drop_one(edit career, 1, first)
    1 => career.toggle_ruled_out(1, first, 0)
    else => career.name_nursery(1, first, 0)
  }

  expect career.notes_on(1, first) is some(notes) and notes.is_ruled_out(2)
  expect career.notes_on(1, second) is none
}

type Move = open | drop | rule_out(CoveIndex) | name(CoveIndex)

test "however an old tab and a new one take turns, a chart is redrawn at most once" (
  moves: List<(Bool, Move)>,
) {
  var career = Career()
  drop_one(edit career, 1, first)
  (old_tab_opened, waters) = (copy career, river(0.0))
  var redrawings = 0, floats_used = 1
  for (is_old_tab, move) in moves {
    // The new tab may have been reloaded at any time.
    (edition, as_opened) = if is_old_tab { (first, old_tab_opened) } else { (second, copy career) }
    match move {
      :open => if career.redraw(1, edition, as_opened) { redrawings += 1 }
      :drop => {
        career.drop_float(1, edition, release_at(20_000, 500), :cove, waters) catch _ { continue }
        floats_used += 1
      }
      :rule_out(cove) => career.toggle_ruled_out(1, edition, cove)
      :name(cove) => career.name_nursery(1, edition, cove)
    }
  }

  expect redrawings == (if moves.has((false, :open)) { 1 } else { 0 })
  expect floats_used <= 5 * (redrawings + 1) and career.stars() <= 3 * (redrawings + 1)
}

const marked = Edition { ..first, marks: [Spot { x: 30_000, y: 30_000 }] }

test "whichever kinds the tabs aim under, the first drop's stands, and closed water stays empty" (
  tries: List<(Kind, Bool)>,
) {
  var career = Career(), taken = List<Kind>()
  waters = river(0.0)
  for (kind, is_near) in tries {
    drop = release_at(if is_near { 38_000 } else { 38_001 }, 30_000)
    career.drop_float(1, marked, drop, kind, waters) catch _ { continue }
    expect kind == :cove or not is_near
    taken.push(kind)
    career = json.decode<Career>(json.encode(career))
  }

  lawful = tries.filter(((kind, is_near)) => kind == :cove or not is_near).map(tried => tried.0)
  expect taken.size == min(lawful.count(kind => kind == lawful[0]), 5)
  expect career.notes_on(1, marked) is some(notes) and notes.fixed_kind() == lawful.first()
}

test "a saved net survey with a drop in closed water is taken to be of another bay" {
  var career = Career()
  career.drop_float(1, first, release_at(38_000, 30_000), :net, river(0.0))
  expect career.notes_on(1, first) is not none and career.notes_on(1, marked) is none
}

test "a save is damaged if it has a net survey with no drop, or a cove survey with doubled stars" {
  var career = Career()
  career.name_nursery(1, first, 4)
  saved = json.encode(career)
  expect json.try_decode<Career>(saved) == career
  expect json.try_decode<Career>(saved.replace(`"stars":3`, `"stars":4`)) is none
  expect json.try_decode<Career>(saved.replace(`"cove"`, `"net"`)) is none
}

test "an answer that was saved before there were night drops keeps its stars through them" {
  drops = List.filled(2, release_at(20_000, 500))
  var career =
    json.decode<Career>(early_save([EarlyVisit { number: 1, drops, answer: 4, stars: 3 }]))
  for _ in 0..3 {
    drop_one(edit career, 1, first)
    career = json.decode<Career>(json.encode(career))
    expect career.stars() == 3 and career.notes_on(1, first) is some(notes) and notes.stars(4) == 3
  }

  expect drop_one(edit career, 1, first) fails Refusal.no_floats_at_night
}
