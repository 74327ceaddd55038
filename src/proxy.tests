// The server behind a proxy, with the settings that README.md gives for that.
import json
import tasks
import server/scenarios { Reply, anonymous, checkpoint, start, wait }
import ./town_hall { appoint, logged_in, with_server }

const readme: [u8] = embed "../README.md"
const setting_name = ascii_set("ABCDEFGHIJKLMNOPQRSTUVWXYZ_")

// Each word such as NAME=value, from the start of those steps to the next heading.
fn public_settings() -> List<Text> {
  text = readme.utf8() else panic("it's text")
  rest = text.cut_text("To serve the public").1 else panic("README.md has those steps")
  rest.cut_text("\n#").0.words().filter_map(word => {
    (name, value) = word.cut('=')
    if value is not none and name.bytes.all(it => setting_name.has(it)) { "{word}" } else { none }
  })
}

fn log_in_from(address: Str, password: Str) -> Reply {
  login = json.object().put("name", "m1").put("password", password).finish()
  anonymous().with_header("x-forwarded-for", address).post("/login", login)
}

fn now() -> Moment { Moment.from_ms(checkpoint().at) }

test "set up for the public as README.md says, a guesser doesn't hold up a member's sign-in"
    with scenarios {
  with_server(() => {
    _ = appoint(logged_in("mayor"), "m1", "board_member")
    start(["HOSTS=docket.example.gov"] + public_settings())

    // The guesser puts another address first each time, and the proxy adds the real one.
    began = now()
    for guess in 0..12 {
      expect log_in_from("192.0.2.{guess}, 203.0.113.9", "guess {guess}").status() == 401
    }

    expect now() - began > 5s
    _ = tasks.all(
      () => tasks.map_index(3, i => log_in_from("203.0.113.9", "another {i}")),
      () => {
        wait(100ms)
        asked = now()
        expect log_in_from("198.51.100.7", "m1 password").status() == 200
        expect now() - asked < 500ms
      },
    )
  })
}
