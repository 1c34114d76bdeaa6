// The way to each screen and dialog, for the tests that have to try them all. A new one needs a row
// here.
import ./player { Player }

// Where the keys to a screen are typed.
pub type Start = desk | discovery | report

// `sign` is some text that the screen shows.
pub table Screen      | start: Start | keys: Str | sign: Str {
  desk                | :desk        | ""        | "d discard"
  desk_help           | :desk        | "?"       | "You have one week"
  desk_quit           | :desk        | "q"       | "Quit?"
  end_night           | :desk        | "n"       | "End the night?"
  search              | :desk        | "f"       | "x give up"
  search_help         | :desk        | "f?"      | "You have one week"
  search_quit         | :desk        | "fq"      | "Quit?"
  archive             | :desk        | "p"       | "p back"
  archive_help        | :desk        | "p?"      | "You have one week"
  discovery           | :discovery   | ""        | "Discovery!"
  report              | :report      | ""        | "The week's report"
  report_archive      | :report      | "p"       | "p back"
  report_archive_help | :report      | "p?"      | "You have one week"
}

// Takes a player there from Monday's desk, and checks that they arrive.
pub fn go_to(edit visitor: Player, screen: Screen) {
  match screen.start {
    :desk => {}
    :discovery => discover_first_asteroid(edit visitor)
    :report => _ = visitor.end_week()
  }

  expect visitor.press(screen.keys).contains(screen.sign)
}

fn discover_first_asteroid(edit visitor: Player) {
  name = visitor.first_case(source => source is :asteroid(_))
  _ = visitor.find_again(name)
  visitor.sleep_until(if visitor.app.week.survey.forecast[1] == :overcast { "Wed" } else { "Tue" })
  _ = visitor.find_again(name)
}
