// What's always on the chart, for the floats and the labels to keep off.
import vectors { vec2 }
import ../making/puzzle { Puzzle }
import ./room { Room }
import ./tags { Form }

// The rooms of the coves' tags, in this form, and of their marks.
pub fn landmark_rooms(puzzle: Puzzle, form: Form) -> List<Room> {
  marks = puzzle.bay.marks()
  tags.places(puzzle.sketch.inlets, marks, form).map(tag => Room.around(tag.point(), form.reach()))
    + marks.map(mark => Room.around(mark.point(), vec2(0.7, 0.7)))
}
