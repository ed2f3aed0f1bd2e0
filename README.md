# Translator Chapter Mail Drop

A POP3 server (RFC 1939) where translators collect chapters and editors' questions with an ordinary
mail program. It has USER, PASS, STAT, LIST, RETR, DELE, NOOP, RSET and QUIT, and refuses the rest.

## Running it
`stet build` writes the program to tmp/main. Add a translator, deliver a chapter and start the server:

    echo 'quill and ink' | tmp/main set-password ann
    printf 'Subject: Chapter 1\n\n...and so it began.\n' > data/mail/ann/.chapter-1.eml
    mv data/mail/ann/.chapter-1.eml data/mail/ann/chapter-1.eml
    tmp/main serve --listen 127.0.0.1:1100

Then collect it with a mail program, or from another terminal:

    curl --user 'ann:quill and ink' pop3://127.0.0.1:1100/1

- **Accounts.** `set-password` adds a translator or changes their password, even while the server
  runs. On a terminal it asks for the password. Run it as the server's user. The hash is kept in
  data/accounts/NAME, and removing that file stops further sign-ins.
- **Delivery.** Each file in data/mail/NAME is one message, with its headers, and with LF or CR LF
  line endings. Names that begin with a period are ignored, so copy a file in under such a name and
  then rename it. A plain copy is held back until it's closed only on Linux, on a local disk, and
  if the server's user owns the file or is root.
- **Options.** `--data DIR` chooses another folder. `--idle-limit 30m` changes how long a client may
  stay silent or stop reading, which is ten minutes by default, the least that the RFC allows.
- **There's no encryption,** so passwords and chapters cross the network in the clear.

## What's proved
- Mail is only removed when the last command that was read is QUIT, and the only messages picked for
  removal are marked ones. A session starts with no marks, and marking a number marks no other.
- A session's list of messages never changes. A number finds the same message in it until it's
  marked, and the listing has just the unmarked ones, under those numbers.
- Any text whose last line is ended is encoded so that a reader who follows the RFC gets all of it
  back, changed only by CR LF line endings, however it's cut into chunks. The size that's counted for
  it is the size that they get.
- A sign-in only succeeds as the name whose password the library has just accepted, and a mailbox
  only opens once its lock has been taken.

## What's only tested
- That each line is read as the right command, calls the right function and gets the right reply.
- Reading a file in chunks for the encoder, ending its last line, and finding a name's password hash.
- That the lock keeps out a second session, and is freed however a session ends.
- That QUIT does remove the marked files, and no others, even with crashes and a failing disk.
- The built server with Python's POP3 client: a 200 MB chapter, 20,000 messages and 100 sessions.

Each download and removal checks that the file is still the one that was listed, by its identity,
size, modification time and a 64-bit checksum of its text.
