// Which screen is shown, and what each key does.
import extra/term_ui as ui
import extra/tui { Frame }
import ./app { App, Phase }
import ./finish_screen
import ./paint { bold, ink }
import ./play_screen
import ./title_screen
import ./valley { River }

const turn_time = 100ms
const ending_time = 2s

// The screens are laid out for this size. A taller terminal shows more of the valley.
const page_columns = 80
const min_rows = play_screen.min_rows

// This runs again after every key or timer, so it changes the state only inside a handler.
pub fn show(edit app: App) {
  drop_broken_keys(edit app)
  ui.with_size((columns, rows) => {
    if columns < page_columns or rows < min_rows {
      ui.text(
        "The game waits until the terminal is at least {page_columns} by {min_rows}. Press q to quit."
      )
      if is_typed("qQ") { ui.quit() }
      return
    }

    handle_events(edit app)
    ui.canvas((edit frame) => draw(edit frame, app))
  })
}

// A terminal sends an arrow, or F1 to F4, as Esc, then [ or O, and then a capital. On a poor
// connection those can be read as separate keys, and the capital mustn't steer or quit.
fn drop_broken_keys(edit app: App) {
  ui.intercept_keys(event => {
    if event is not :key(_, _) { return false }

    is_last_piece = app.may_be_mid_key and event is :key(:char('A'..='Z'), :plain)
    app.may_be_mid_key = event is :key(:char('[' | 'O'), :plain | :alt)
    is_last_piece
  })
}

fn is_typed(letters: Str) -> Bool {
  letters.char_list().any(letter => ui.is_pressed(:char(letter)))
}

fn handle_events(edit app: App) {
  // q is next to a, which steers, and a slip mustn't throw away a game or its finish.
  claim if (old app).phase is :playing | :ending(_) { ui.quit never called }

  if app.phase is :title | :paused | :finished(_) and is_typed("qQ") { ui.quit() }
  if ui.is_pressed(:left) or is_typed("aAhH") { app.swing(:left) }
  if ui.is_pressed(:right) or is_typed("dDlL") { app.swing(:right) }
  if ui.is_pressed(:up) or is_typed("wWkK") { app.pull(:shut) }
  if ui.is_pressed(:down) or is_typed("sSjJ") { app.pull(:release) }
  if is_typed(" pP") { app.toggle_pause() }

  match app.phase {
    :title => {
      if ui.every("demo", turn_time) { app.advance_demo() }
      for at, river in River.all {
        if is_typed("{at + 1}") { app.start(river) }
      }
    }
    :playing => if ui.every("turn", turn_time) { app.advance() }
    :ending(_) => if ui.after("ending", ending_time) { app.show_finish() }

    // A slip of the finger can't restart or replace a game that's running.
    :paused | :finished(_) => {
      if is_typed("rR") { app.retry() }
      if is_typed("nN") { app.next_valley() }
      if is_typed("mM") { app.show_title() }
    }
  }
}

fn draw(edit frame: Frame, app: App) {
  var page = paint.blank_frame(page_columns, frame.rows)
  match app.phase {
    :title => title_screen.draw(edit page, app.game)
    :playing | :paused | :ending(_) => play_screen.draw(edit page, app.game, app.deal.par_years)
    :finished(outcome) => finish_screen.draw(edit page, app.game, outcome, app.deal)
  }

  draw_bottom_line(edit page, app.phase)

  frame.put_frame(0, 0, paint.blank_frame(frame.columns, frame.rows))
  frame.put_frame((frame.columns - page_columns) / 2, 0, page)
}

fn draw_bottom_line(edit frame: Frame, phase: Phase) {
  frame.put(0, frame.rows - 1, " ", ink(paint.slate))
  if banner_in(phase) is some(banner) { frame.append("{banner}  ", bold(paint.chalk)) }
  for (key, action) in keys_in(phase) {
    frame.append(key, bold(paint.chalk))
    frame.append(" {action}   ", ink(paint.slate))
  }
}

fn banner_in(phase: Phase) -> Str? {
  match phase {
    :paused => "Paused."
    :ending(:reached_lake) => "The lake breaks through!"
    :ending(:lost_village(_)) => "A village has fallen!"
    :ending(:lost_to_ice) => "The ice has come back!"
    :title | :playing | :finished(_) => none
  }
}

// The keys to offer, each with what it does.
fn keys_in(phase: Phase) -> List<(Str, Str)> {
  match phase {
    :title => [
      ("1 2 3", "choose a river"),
      ("← →", "will swing the current"),
      ("↑ ↓", "the sluice"),
      ("q", "quit"),
    ]
    :playing => [
      ("← →", "swing the current"),
      ("↑", "shut the sluice"),
      ("↓", "flood"),
      ("space", "pause or quit"),
    ]
    :paused => [
      ("space", "go on"),
      ("r", "restart"),
      ("n", "next valley"),
      ("m", "menu"),
      ("q", "quit"),
    ]
    :ending(_) => []
    :finished(_) => [("r", "try again"), ("n", "next valley"), ("m", "menu"), ("q", "quit")]
  }
}
