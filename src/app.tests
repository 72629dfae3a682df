// The number that a river deals when it's the first thing that the player chooses.
fn first_dealt(river: River, number: u32) -> u32 { Deal.new(river, number).valley.number }

// The Old Thunder passes over 190.
test "what the menu deals doesn't depend on which rivers were played before" {
  set_time_limit(120s)
  (number, earlier) = (u32(each(189, 190)), each(River.all))
  var app = App.new(number)
  app.start(earlier)

  var asked = number
  if each(false, true) {
    asked = app.game.valley.number + 1
    app.next_valley()
    expect app.game.valley.number == first_dealt(earlier, asked)
  }

  app.retry()
  for river in River.all {
    app.show_title()
    app.start(river)
    expect app.game.valley.river == river
    expect app.game.valley.number == first_dealt(river, asked)
  }
}
