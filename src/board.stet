// Draws a day: the line at the top, her picture and places, the garden and a caption.
import extra/term_ui as ui
import extra/tui { Frame, Style }
import ./app { Keeping }
import ./captions { Caption, caption_rows }
import ./garden_view { Scene }
import ./inks
import ./memories
import ./pictures { picture_columns, picture_rows }
import ./routine { Hour }
import ./shown_day { ShownDay }

pub fn top_line(title: Str, shown: ShownDay, keeping: Keeping) {
  ui.row(gap: 1, () => {
    ui.label(title, style: inks.strong)
    warning = if keeping is :failed(reason) { "Not saved: {reason}" } else { "" }
    ui.label(warning, style: inks.warning, align: :center, width: :fill)
    ui.label("✿ {shown.told.size} of {memories.moments.size} stories", style: inks.blossom)
  })
}

// Her day on the left, the garden beside it, and a caption below.
pub fn show(shown: ShownDay, scene: Scene, caption: Caption) {
  ui.row(height: :fill, gap: 1, () => {
    ui.with_size(width: :fixed(picture_columns), (_, rows) => {
      // A tall caption takes the gap below the picture, and then its floor, but none of her day.
      above = (rows - routine_rows).clamp(0, picture_rows + 1)
      ui.canvas(height: :fixed(above), (edit frame) => draw_picture(edit frame, shown))
      ui.canvas((edit frame) => draw_routine(edit frame, shown))
    })

    ui.canvas((edit frame) => garden_view.draw(edit frame, scene))
  })

  inks.rule(caption.title)

  // The empty column keeps the usual height, and the caption grows past that if its sums need to.
  ui.row(height: :fit, () => {
    ui.column(width: :fixed(0), height: :fixed(caption_rows), () => {})
    ui.column(width: :fill, () => for line in caption.lines { ui.styled_text(line) })
  })
}

// She's back in Room Four for the rest of any hour in which it or a pupil surfaces, and at dusk.
fn draw_picture(edit frame: Frame, shown: ShownDay) {
  playing = shown.replay else return pictures.draw_place(edit frame, shown.place(), false)
  awake = playing.awake()
  on_her_mind = playing.day.recalls[..awake.size].filter(
    recall => playing.is_over() or recall.hour == playing.hour()
  )
  is_in_class =
    on_her_mind.any(recall => recall.memory == :room_four or pictures.pupils.has(recall.memory))
  if is_in_class and awake.has(:room_four) {
    pictures.draw_classroom(edit frame, awake)
  } else {
    pictures.draw_place(edit frame, shown.place(), not on_her_mind.is_empty())
  }
}

const routine_rows = 2 * Hour.all.size

fn draw_routine(edit frame: Frame, shown: ShownDay) {
  for i, hour in Hour.all {
    (row, place) = (2 * i, shown.weekday().place(hour))
    is_here = hour == shown.hour
    frame.put(
      0,
      row,
      "{if is_here { "▸" } else { " " }}{hour.name}",
      if is_here { inks.strong } else { inks.muted },
    )
    frame.put(11, row, place.label, if is_here { inks.strong } else { inks.plain })
    frame.put(2, row + 1, place.sense.name, inks.of_sense(place.sense))
    if shown.plan.keepsake_at(hour) is some(keepsake) {
      frame.put(8, row + 1, keepsake.label, Style { ..inks.of_sense(keepsake.sense), bold: true })
    } else {
      frame.put(11, row + 1, "·", inks.faint)
    }
  }
}
