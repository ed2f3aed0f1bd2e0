// The replies that have a name. Each lacks its last CR LF, as what `ask` returns does. They're
// written out here, and not taken from the server's code, so that a slip there fails a test.

pub const greeting = "+OK mail drop ready"
pub const busy = "-ERR the server is busy, try again later"
pub const capabilities = "+OK capabilities follow\r\nTOP\r\nUIDL\r\nUSER\r\nRESP-CODES\r\n."
pub const signed_in = "+OK signed in"
pub const wrong_password = "-ERR wrong name or password"
pub const locked = "-ERR [IN-USE] the mailbox is locked by another session"
pub const cannot_open = "-ERR can't open the mailbox"
pub const account_changed = "-ERR can't confirm your account, sign in again"
pub const mailbox_replaced = "-ERR can't confirm your mailbox, sign in again"
pub const no_such_message = "-ERR no such message"
pub const cannot_read = "-ERR that message can't be read now, sign in again"
pub const top_follows = "+OK top of message follows"
pub const not_all_removed = "-ERR some deleted messages not removed"
