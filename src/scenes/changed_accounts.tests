// A session ends once its password no longer counts.
import server/scenarios { remove_file, write_bytes, write_file }
import ./helpers/client { any_line, ask, mark, send, sign_in, try_sign_in }
import ./helpers/machine { all_files, with_mail }
import ./helpers/replies { account_changed, signed_in }
import ./helpers/staff { chmod, files_left, password_of, try_password }

test "whoever signed in with a stolen password is shut out once it's changed" with scenarios {
  with_mail(() => {
    expect try_sign_in("thief", "ann", password_of("ann")) == signed_in
    expect try_password("ann", "a new secret") == 0
    replies = send("thief", "RETR 1\r\nDELE 1\r\nQUIT\r\n")
    expect not replies.contains("+OK")
    expect files_left() == all_files
  })
}

type Revocation = new_password | removed | removed_and_added | damaged | unreadable

fn revoke(revocation: Revocation) {
  match revocation {
    :new_password => expect try_password("ann", "a new secret") == 0
    :removed => remove_file("data/accounts/ann")
    :removed_and_added => {
      remove_file("data/accounts/ann")
      expect try_password("ann", "another ann's secret") == 0
    }
    :damaged => write_file("data/accounts/ann", "")
    :unreadable => chmod("data/accounts/ann", 0)
  }
}

test "once its password no longer counts, any line ends a session, and no other" with scenarios {
  with_mail(() => {
    sign_in("ann")
    sign_in("bo")
    mark(1)
    revoke(each(Revocation.all))
    reply = write_bytes("ann", "{any_line()}\r\nQUIT\r\n", 5s)
    expect reply.bytes().utf8_lossy() == "{account_changed}\r\n"
    expect reply.is_closed()
    expect files_left() == all_files
    expect ask("bo", "STAT") == "+OK 1 8"

    expect try_password("ann", "a third secret") == 0
    expect try_sign_in("b", "ann", "a third secret") == signed_in
  })
}
