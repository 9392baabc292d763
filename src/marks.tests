import shading { black, white }

const plot = Area { left: 50, top: 60, width: 100, height: 20 }

fn marked(background: Pixel, marks: [Mark]) -> Picture {
  var picture = Picture(200, 80, background)
  draw(edit picture, plot, Span { low: 0, high: 10 }, :lens, marks)
  picture
}

test "a mark is a line at its place, even at an end" {
  (at, x) = each((0.0, 50), (2.55, 75), (10.0, 149))
  picture = marked(Pixel.of(black), [Mark { at, label: "1" }])
  for column in 0..200 {
    expect (picture.get(column, 70) == Kind.lens.ink) == (column == x)
  }
}

test "a lens's line is solid, and a plane's is dashed" {
  (kind, inked_rows) = each((Kind.lens, 16), (Kind.plane, 8))
  var picture = Picture(200, 80, Pixel.of(black))
  draw(edit picture, plot, Span { low: 0, high: 10 }, kind, [Mark { at: 5, label: "1" }])
  column = List.filled_by(16, row => picture.get(100, plot.top + row))
  expect column.count(pixel => pixel == kind.ink) == inked_rows
}

test "a mark doesn't dim the light behind it" {
  expect marked(Pixel.of(white), [Mark { at: 5, label: "1" }]).get(100, 70) == Pixel.of(white)
}

test "labels don't overlap" {
  first = Mark { at: 5, label: "11" }
  expect marked(Pixel.of(black), [Mark { at: 6, label: "22" }, first])
    == marked(Pixel.of(black), [first, Mark { at: 6, label: "" }])
}

// Evenly spaced marks. Places are in thousandths of the plot, which is a tenth of a column.
type Place = Int where 0 <= it <= 1000
type Spacing = Int where 1 <= it <= 200
type Row { from: Place, to: Place, spacing: Spacing }

test "however crowded the marks are, each one shows, and the plot shows between them" (
  lenses: List<Row>,
  planes: List<Row>,
) {
  (unlit, along) = (Pixel.of(black), Span { low: 0, high: 1000 })

  // As in the side view, the margin has room for a label of any number of lenses.
  var picture = Picture(plot.right() + 170, 80, unlit), marks = List<Mark>()
  for (kind, rows) in [(Kind.lens, lenses), (Kind.plane, planes)] {
    var of_kind = List<Mark>()
    for row in rows {
      var at: Int = row.from
      while at <= row.to {
        of_kind.push(Mark { at: F64(at), label: "" })
        at += row.spacing
      }
    }

    draw(edit picture, plot, along, kind, of_kind)
    marks.append(of_kind)
  }

  for mark in marks {
    x = plot.left + along.pixel(mark.at, plot.width)
    expect List.filled_by(8, rise => picture.get(x, plot.top - 1 - rise)).any(ink => ink != unlit)
  }

  is_clear = List.filled_by(plot.width, column => {
    List
      .filled_by(plot.height, row => picture.get(plot.left + column, plot.top + row))
      .all(pixel => pixel == unlit)
  })

  for first in 0..=plot.width - 8 { expect is_clear[first..first + 8].count(clear => clear) >= 6 }
}
