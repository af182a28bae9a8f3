// Scenes run the real main on a simulated network, disk and clock.
import time
import server/scenarios { move_clock }
import ./helpers/accounts { director }  // so that stet eval has it

// Each scene starts just after 09:00 UTC on this day.
pub const monday = time.Date { year: 2027, month: 3, day: 1 }

pub fn date_of(text: Str) -> time.Date { time.Date.parse(text) else panic("that isn't a date") }

// Call this first in a scene, to play it on another day.
pub fn set_today(date: time.Date) { move_clock(date.start_of_day() - monday.start_of_day()) }

// How many milliseconds late someone is in a race. Each input also runs the tasks in a new order.
pub type Lag = Int where 0 <= it < 10

// Starts the server and runs a scene.
pub fn play(scene: fn()) { play_on(main, scene) }

pub fn play_on(program: concurrent fn() -> u8, scene: fn()) {
  settings: [Str] = [
    "ADMIN_EMAIL=director@example.com",
    "ADMIN_PASSWORD=a-password",
    "SMTP={scenarios.mail_relay_address("smtp")}",
    "MAIL_FROM=app@example.com",
    "SITE_URL=https://app.example",
  ]

  scenarios.run(program, settings: settings, scene)
}
