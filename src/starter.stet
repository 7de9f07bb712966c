// Something to start from: a first design for a card list, and a sample list.
import ./style { Style }
import ./template { Area, Frame, Template }

pub const sample_list: [u8] = embed "sample.csv"

const usual_frames: List<Frame> = [
  Frame {
    column: "title",
    area: Area { x: 4, y: 4, width: 55, height: 7 },
    style: Style { points: 13, weight: :bold, anchor: :middle },
  },
  Frame {
    column: "cost",
    kind: :symbols,
    area: Area { x: 4, y: 12, width: 34, height: 7 },
    style: Style { points: 14, anchor: :middle },
  },
  Frame {
    column: "type",
    area: Area { x: 39, y: 12, width: 20, height: 7 },
    style: Style { align: :right, anchor: :middle },
  },
  Frame {
    column: "symbols",
    kind: :symbols,
    area: Area { x: 4, y: 22, width: 55, height: 21 },
    style: Style { points: 24, align: :center, anchor: :middle },
  },
  Frame { column: "rules", area: Area { x: 4, y: 45, width: 55, height: 27 }, is_outlined: true },
  Frame {
    column: "power",
    area: Area { x: 47, y: 75, width: 12, height: 9 },
    style: Style { points: 14, weight: :bold, align: :center, anchor: :middle },
    is_outlined: true,
    condition: :filled("power"),
  },
]

// Returns a design with a frame for each of the usual columns that the list has.
pub fn design_for(columns: [Text]) -> Template {
  var design = Template.new()
  for frame in usual_frames {
    if columns.has(frame.column) {
      design.add(frame)
    } else if frame.column == "title" and columns.has("name") {
      design.add(Frame { ..frame, column: "name" })
    }
  }

  design
}

test "a first design has frames for the columns that it knows" {
  expect design_for(["notes", "rules", "name"]).frames.map(frame => frame.column)
    == ["name", "rules"]
}
