// Translators' names and passwords. An account is the file accounts/NAME in the data folder, which
// holds the password's hash. It's read at each sign-in, so a change needs no restart.
import io
import server/account

// These keep a password within the line that a mail program sends it on.
pub const password_rules = account.PasswordRules { max_chars: 240, max_bytes: 240 }

const name_bytes = ascii_set("abcdefghijklmnopqrstuvwxyz0123456789._-@")

// A name is also a file's name, so it has no slash and can't begin with a period. RFC 1939 allows
// an argument 40 characters.
pub type Name = Text
  where 1 <= it.size <= 40 and it.bytes.all(byte => name_bytes.has(byte)) and it[0] != '.'

pub fn parse_name(text: Str) -> Name? { Name.of(text.lower_ascii()) }

pub fn hash_password(password: Str) -> Text { account.check_and_hash(password, password_rules) }

// Creates the account if it's new.
pub fn save(data: Path, name: Name, password_hash: Str) {
  io.make_private_folders("{data}/accounts")
  io.save_private("{data}/accounts/{name}", password_hash)
}
