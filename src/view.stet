// Which screen is shown, and what each key does.
import extra/term_ui as ui
import extra/tui { Frame }
import ./app { App }
import ./paint { bold, ink }
import ./play_screen

const turn_time = 100ms

// The screens are laid out for this size. A taller terminal shows more of the valley.
const page_columns = 80
const min_rows = 24

// This runs again after every key or timer, so it changes the state only inside a handler.
pub fn show(edit app: App) {
  ui.with_size((columns, rows) => {
    if columns < page_columns or rows < min_rows {
      ui.text(
        "The game waits until the terminal is at least {page_columns} by {min_rows}. Press q to quit."
      )
      return
    }

    handle_keys(edit app)
    if app.screen is :playing and ui.every("turn", turn_time) { app.advance() }
    ui.canvas((edit frame) => draw(edit frame, app))
  })

  if is_typed("qQ") { ui.quit() }
}

fn is_typed(letters: Str) -> Bool {
  letters.char_list().any(letter => ui.is_pressed(:char(letter)))
}

fn handle_keys(edit app: App) {
  if ui.is_pressed(:left) or is_typed("aAhH") { app.swing(:left) }
  if ui.is_pressed(:right) or is_typed("dDlL") { app.swing(:right) }
  if is_typed(" pP") { app.toggle_pause() }
}

fn draw(edit frame: Frame, app: App) {
  var page = paint.blank_frame(page_columns, frame.rows)
  play_screen.draw(edit page, app.game)
  match app.screen {
    :playing =>
      draw_keys(edit page, [("← →", "swing the current"), ("space", "pause"), ("q", "quit")])
    :paused => draw_keys(edit page, [("space", "go on"), ("q", "quit")])
  }

  frame.put_frame(0, 0, paint.blank_frame(frame.columns, frame.rows))
  frame.put_frame((frame.columns - page_columns) / 2, 0, page)
}

fn draw_keys(edit frame: Frame, keys: [(Str, Str)]) {
  frame.put(0, frame.rows - 1, " ", ink(paint.slate))
  for (key, action) in keys {
    frame.append(key, bold(paint.chalk))
    frame.append(" {action}   ", ink(paint.slate))
  }
}
