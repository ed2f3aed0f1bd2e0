// Adding an account, and the warning that its folder holds old mail.
import file_details
import io
import server/scenarios {
  count_writes_containing, main_host, read_file, remove_file, run_command, write_file,
}
import /src/main
import ./helpers/client { ask, sign_in }
import ./helpers/machine { all_files, with_server }
import ./helpers/staff { chmod, deliver, password_of, try_password }

test "a new account gets a mailbox, and only its password's hash is saved" with scenarios {
  scenarios.run(main.main, autostart: false, () => {
    expect try_password("Ann", "quill and ink") == 0
    expect read_file("data/accounts/ann") is not none
    expect main_host().edit_disk(disk => disk.is_folder("data/mail/ann"))
    expect count_writes_containing("quill and ink") == 0
  })
}

test "a bad name or password makes no account" with scenarios {
  scenarios.run(main.main, autostart: false, () => {
    expect try_password("../ann", "quill and ink") == 2
    expect run_command("set-password ann").exit_code == 1
    for password in ["", "short", "password", "é".repeat(121)] {
      expect try_password("ann", password) == 1
    }

    expect read_file("data/accounts/ann") is none
    expect not main_host().edit_disk(disk => disk.is_folder("data/mail"))
  })
}

// Sets the password, and returns what that printed on standard error.
fn warning_for(name: Str) -> Text {
  ran = run_command("set-password {name}", "{password_of(name)}\n")
  expect (ran.exit_code, ran.stdout) == (0, "saved the password for {name.lower_ascii()}\n")
  ran.stderr
}

fn old_mail_warning(name: Str, files: Str) -> Text {
  "warning: {name}'s folder already holds {files}, which this account can collect\n"
}

test "a name that's used again gets a warning about the old mail" with scenarios {
  scenarios.run(main.main, autostart: false, () => {
    expect warning_for("bo") == ""
    for name in ["1.eml", "2.eml", ".draft"] { write_file("data/mail/bo/{name}", "for bo\n") }

    expect warning_for("bo") == ""
    remove_file("data/accounts/bo")
    expect warning_for("Bo") == old_mail_warning("bo", "2 files")
    remove_file("data/accounts/bo")
    remove_file("data/mail/bo/2.eml")
    expect warning_for("bo") == old_mail_warning("bo", "1 file")
  })
}

type Leftover = message | empty_note | hidden | folder | link | pipe
type Leftovers = List<Leftover> where it.size <= 6

test "staff are warned of all that a new account can collect" (leftovers: Leftovers)
    with scenarios {
  with_server(() => {
    name = each("cy", "cy.lee@press")
    main_host().run_function(() => {
      folder = io.Folder.open_or_create("data/mail/{name}")
      for index, leftover in leftovers {
        match leftover {
          :message => folder.save("{index}", "a chapter\n")
          :empty_note => folder.save("{index}.txt", "")
          :hidden => folder.save(".{index}", "a draft\n")
          :folder => folder.make_folders("{index}")
          :link => file_details.make_symlink_below(folder, "{index}", "0")
          :pipe => file_details.make_pipe("data/mail/{name}/{index}", 0o600)
        }
      }
    })

    warning = warning_for(name)
    expect warning_for(name) == ""
    sign_in(name)
    expect warning == match ask(name, "STAT").words().list()[1] {
      "0" => ""
      "1" => old_mail_warning(name, "1 file")
      count => old_mail_warning(name, "{count} files")
    }
  })
}

test "old mail that can't be looked at still gets a warning, and the password is saved"
    with scenarios {
  scenarios.run(main.main, autostart: false, () => {
    for name in all_files { deliver(name, "for ann\n") }

    main_host().edit_disk(disk => { disk.denied = ["data/mail/ann/2.eml"] })
    expect warning_for("ann") == old_mail_warning("ann", "3 files")

    remove_file("data/accounts/ann")
    chmod("data/mail/ann", 0o400)
    expect warning_for("ann").starts_with("warning: can't tell whether the folder holds old mail: ")
    expect read_file("data/accounts/ann") is not none
  })
}
