// A server that finds no accounts at its start says so.
import io
import server/scenarios { checkpoint, main_host, send_sigterm, start, write_file }
import /src/accounts
import /src/main
import ./helpers/client { connect, sign_in, try_sign_in }
import ./helpers/replies { wrong_password }
import ./helpers/staff { link, password_of, try_password }

// Starts the server, and returns the lines in its log that say that it has none.
fn start_on(data: Str) -> List<Text> {
  since = checkpoint()
  start(["serve", "--listen", "127.0.0.1:8090", "--data", data])
  since.log_lines().filter(line => line.contains("no accounts"))
}

test "a mistyped data folder is logged, and served all the same" with scenarios {
  scenarios.run(main.main, autostart: false, () => {
    password = password_of("ann")
    expect try_password("ann", password) == 0
    expect start_on("dta") is [line] and line.contains("dta")
    expect try_sign_in("a", "ann", password) == wrong_password
    expect not main_host().run_function(() => io.exists("dta"))

    expect try_password("ann --data dta", password) == 0
    sign_in("ann")
    send_sigterm()
    expect start_on("data") == []
  })
}

test "a start says that there are no accounts just when nobody can sign in" with scenarios {
  scenarios.run(main.main, autostart: false, () => {
    path = each(
      "press",
      "press/accounts",
      "press/mail/ann/1.eml",
      "press/accounts/.ann",
      "press/accounts/Ann",
      "press/accounts/ann~",
      "press/accounts/ann/ann",
      "press/accounts/ann",
    )
    write_file(path, accounts.hash_password(password_of("ann")))
    if path.starts_with("press/accounts/") and each(false, true) { link("press/accounts/al", "al") }

    lines = start_on("press")
    connect("a")
    expect lines.size == if path == "press/accounts/ann" { 0 } else { 1 }
  })
}
