// Translators' names and passwords. An account is the file accounts/NAME in the data folder, which
// holds the password's hash. It's read each time it's needed, so a change needs no restart.
import io
import net
import server/account
import server/credentials

// These keep a password within the line that a mail program sends it on.
pub const password_rules = account.PasswordRules { max_chars: 240, max_bytes: 240 }

const name_bytes = ascii_set("abcdefghijklmnopqrstuvwxyz0123456789._-@")

// A name is also a file's name, so it has no slash and can't begin with a period. RFC 1939 allows
// an argument 40 characters.
pub type Name = Text
  where 1 <= it.size <= 40 and it.bytes.all(byte => name_bytes.has(byte)) and it[0] != '.'

pub fn parse_name(text: Str) -> Name? { Name.of(text.lower_ascii()) }

pub fn hash_password(password: Str) -> Text { account.check_and_hash(password, password_rules) }

fn accounts_folder(data: Path) -> Path { "{data}/accounts" }

fn account_file(data: Path, name: Name) -> Path { "{accounts_folder(data)}/{name}" }

pub fn exists(data: Path, name: Name) -> Bool { io.stat(account_file(data, name))?.kind == :file }

// A file that can't be looked up lets nobody in, and mustn't hide the accounts after it.
pub fn any_exists(data: Path) -> Bool {
  names = io.list_names(accounts_folder(data)) catch io.Error { reason: :missing, .. } {
    return false
  }

  names.any(text => Name.of(text) is some(name) and (exists(data, name) catch _ { false }))
}

// Creates the account if it's new.
pub fn save(data: Path, name: Name, password_hash: Str) {
  io.make_private_folders(accounts_folder(data))
  io.save_private(account_file(data, name), password_hash)
}

// Someone who has given the password that has this hash. Only `sign_in` makes one.
pub type Translator { pub readonly name: Name, password_hash: Text }

// Whether the password that they gave is still their account's. It's false if that can't be read.
pub fn Translator.is_password_current(self, data: Path) -> Bool {
  claim if result {
    last find_account(_, name) returned some((_, saved, _))
      and name == @name
      and saved == @password_hash
  }

  (_, saved, _) = (find_account(data, @name) catch _ { none }) else return false
  saved == @password_hash
}

pub type SignInError = wrong | try_later

// An unknown name gets the same answer as a wrong password. The library slows down guessing.
pub fn sign_in(data: Path, socket: net.Conn, given_name: Str, password: [u8]) -> Translator {
  // **Passwords.** The translator is the one whose password the library has just accepted.
  claim if succeeds {
    last account.authenticate_conn returned :known(caller) and caller.caller_id == result.name
  }

  found = find_account(data, given_name) catch _ { fail SignInError.try_later }
  attempt = credentials.wrap_password(given_name, password)
  match account.authenticate_conn(socket, attempt, _ => found) {
    :known(caller) => {
      name = Name.of(caller.caller_id) else panic("find_account returns valid names")
      (_, password_hash, _) = found else panic("an unknown name is never accepted")
      Translator { name, password_hash }
    }
    :unknown | :bad | :bad_with_reason(_) | :expired => fail SignInError.wrong
    :down | :failed(_) => fail SignInError.try_later
  }
}

// Returns the account's name, its hash and its role, which is the same for everyone.
fn find_account(data: Path, given_name: Str) -> (Text, Text, Int)? {
  // A password is compared with the hash in that name's own file.
  claim if succeeds and result is some((name, password_hash, _)) {
    name == given_name.lower_ascii()
      and last io.read_text(path, _) returned saved
      and Name.of(name) is some(valid)
      and path == account_file(data, valid)
      and saved == password_hash
  }

  name = try parse_name(given_name)
  password_hash = io.read_text(account_file(data, name)) catch e {
    if e.reason is :missing { return none }
    Log.line("can't read an account: {e}")
    fail e
  }

  (name, password_hash, 0)
}
