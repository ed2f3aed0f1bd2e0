# Translator Chapter Mail Drop

This is a POP3 server (RFC 1939) for a small publisher. Staff put chapters and editors' questions in a
folder for each translator, who collects them with an ordinary mail program. The server has USER, PASS,
STAT, LIST, UIDL, RETR, TOP, DELE, NOOP, RSET, QUIT and CAPA (RFC 2449), and refuses the rest. It has
no encryption, so read [Limits](#limits) before you rely on it.

## Running it
Build the program, add a translator, deliver a chapter and start the server:

    stet build
    echo 'quill and ink' | tmp/main set-password ann
    printf 'Subject: Chapter 1\n\n...and so it began.\n' > data/mail/ann/.chapter-1.eml
    mv data/mail/ann/.chapter-1.eml data/mail/ann/chapter-1.eml
    tmp/main serve --listen 127.0.0.1:1100

Then collect the chapter with a mail program, or from another terminal:

    curl --user 'ann:quill and ink' pop3://127.0.0.1:1100/1

That prints:

    Subject: Chapter 1

    ...and so it began.

The accounts and the mail are in the folder named data, unless you choose another with `--data DIR`. A
client may stay silent or stop reading for ten minutes, which is the least that the RFC allows. To
change that, give `serve` an option such as `--idle-limit 30m`.

## Daily work

### Accounts
`set-password NAME` adds a translator or changes their password, even while the server runs. Run it as
the server's user. On a terminal it asks for the password. The password's hash is kept in
data/accounts/NAME, and removing that file closes the account. A new password or a closed account ends
an open session at its next line, and nothing that it marked is removed.

Closing an account leaves its folder, so a name that's used again gets the old mail. If a new account's
folder has files to collect, `set-password` saves the password, and warns on standard error:

    warning: bo's folder already holds 2 files, which this account can collect

### Delivering a chapter
Each file in data/mail/NAME is one message, with LF or CR LF line endings, and with its own headers
unless it's a note. Names that begin with a period are ignored. **Copy a file in under such a name and
then rename it,** as the example above does. Do the same for a revision.

If you forget, the server tries to hold the copy back. On Linux, on a local disk, it waits until the
file is closed, if the server's user owns the file or is root. Anywhere else it holds every file back
until a minute after its last write.

### Sending a note
A file whose name ends in .txt, in any mix of cases, is a note, and needs no headers:

    echo 'Ann: is Hof a farm or a court here?' > data/mail/ann/.note
    mv data/mail/ann/.note 'data/mail/ann/Page 12.txt'

The file stays as it is, and Ann gets this:

    Subject: Page 12
    MIME-Version: 1.0
    Content-Type: text/plain; charset=utf-8
    Content-Transfer-Encoding: 8bit

    Ann: is Hof a farm or a court here?

The subject is the name without its ending, with a space for each ASCII control character. To correct
it, rename the file. From the next sign-in the note has the new subject, and is downloaded again.

Only the name makes a file a note. Headers in a note's text arrive in its body, so give a file that has
its own headers another ending, such as .eml.

### Leaving mail on the server
UIDL gives each message an ID, so a mail program that leaves mail for a second computer only downloads
what it doesn't have. If both check at once, one is refused with `[IN-USE]` and can try again.

An ID stands for a file's bytes, its modification time in whole seconds and, for a note, its subject.
Nothing is stored, so an ID survives restarts, a restore from a backup that keeps the times, and any
rename that doesn't change what's sent. A revision has a new ID, even with the same name, size and
time. An open session keeps the IDs from its sign-in.

To resend an unchanged chapter, give it a new time, as in `touch data/mail/ann/chapter-1.eml`. That has
to be a second that it hasn't had before. A new name, or a copy that keeps the time, isn't enough.

## When something goes wrong
- **If every password is refused,** look in the log. A server that has no accounts at its start logs
  "found no accounts in the data folder DIR". It still serves and creates nothing, and an account
  that's added later works at once.
- **If a file is damaged,** or the server may not read it, it's left out at sign-in and the log names
  it. Once it can be read again, it's offered under the ID that it had.
- **To restore a backup,** move the old folder away or remove it, and put the backup in its place. That
  goes for one mailbox, data/mail or the whole data folder, and needs no restart. A session on the old
  folder ends at its next line, with nothing removed, though a download or a QUIT that has begun may
  finish. The restored mailbox is free for one new session at once.
- **If a QUIT fails partway,** it may leave a marked file under a name that begins with "set-aside-" and
  16 hex digits. That file is still offered. A note has "-" and its subject after those, and the prefix
  is no part of the subject. A subject of up to 224 bytes keeps every byte and its ID, UTF-8 or not.

## Limits

### Security and sessions
- There's no encryption, so passwords and chapters cross the network in the clear.
- A client has a minute from its greeting to send the PASS that signs it in, and is then closed without
  a reply, whatever it has sent. That's shorter than the ten minutes that RFC 1939 asks for. A shorter
  idle limit still applies.
- Strangers who keep reconnecting can crowd the server, in spite of that minute.
- No reply tells an outsider about an account, but the tests don't compare timing. How long a refusal
  takes may show that a translator has signed in lately.
- A session that stays silent after its password is changed or its account is closed keeps the lock
  until the idle limit.
- A QUIT that's sent ahead counts, even if the client never reads its downloads.

### The disk
- The mail should be on a local disk, since a disk that stops answering holds up every session.
- A mailbox can't be a link to another place. `set-password` and sign-in both refuse one, even if it
  leads to a folder inside data/mail.
- data/mail can't be a link out of the data folder. If it is, `set-password` fails, and sign-ins are
  refused and logged. The data folder itself may be a link.
- A preview by TOP reads the whole file on the server, to check that it's still the listed message. So
  it takes longer for a huge chapter, though other sessions go on meanwhile.

### Delivery and removal
- Backups and unfinished uploads, such as "P.txt~" and "c.eml.filepart", are delivered, unless their
  names are hidden.
- Where the system can't tell who has a file open, a plain copy that stalls for over a minute can be
  collected in part, and lost. So can one that's dated by a wrong clock, since the minute goes by the
  file's modification time.
- On such a system, QUIT also removes a marked file that staff have opened but not yet written to.
- On a full disk a file can't be set aside before it's removed, so a revision that takes its name in
  the instant after the last check would be lost.
- A marked file that staff rename stays, and QUIT still says +OK.

### Notes
- A note's name and its text have to be UTF-8, since the server converts nothing.
- A note whose name begins with a period, such as "...und dann.txt", is hidden, and is never sent.
- A note's long lines aren't wrapped, and some mail programs refuse lines of over 998 bytes.
- If a failed QUIT leaves a note set aside, a subject of over 224 bytes is cut short, and the note gets
  a new ID.

### IDs
- Bytes and subjects are compared by a 64-bit checksum, xxHash, which catches accidents, but not a file
  made to match. That goes for IDs, and for the check that a file is unchanged.
- Identical copies with the same time share an ID, so a mail program may download just one. They keep
  their own numbers and marks. Notes with different subjects aren't identical.
- A copy or a restore that changes the times changes the IDs, so everything is downloaded again.
  Putting back a file's earlier bytes and time brings back its earlier ID.
- A .txt file that was collected before the server had notes is downloaded once more, now with its
  headers.

## What's proved
`stet prove` proves these rules for every input. The proofs stop at the libraries for files,
connections, passwords and checksums, and they rely on the jobs that come first under
[What's only tested](#whats-only-tested).

- **Removal.** Mail is only removed when the last line that was read says QUIT. The messages picked
  are exactly those whose numbers were given to DELE since the last RSET in that session. A line is
  only taken for QUIT, or for DELE with a number, if it says so, and a plain RSET is never missed.
- **Numbers.** A session's list of messages never changes, and RETR and TOP only send the message that
  has had that number since sign-in.
- **Totals.** STAT gives the count and total size of the unmarked messages, and LIST with a number
  gives that message's size. The rows of a full LIST are the unmarked messages, once each and in
  order.
- **Whole chapters.** If a download finishes, and the file didn't change while it was read, a mail
  program that follows the RFC gets all of the file from the bytes that were sent. It's changed only
  by CR LF line endings, by an ending for a last line that had none, and by a note's added lines. If
  the file was the same at sign-in, that's the size that was listed and that RETR announced.
- **Notes.** A file whose name ends in .txt, in any mix of cases, gets the four headers and an empty
  line, and no other file does. The subject has no ASCII control character. Whatever the name and the
  text, the headers end at that empty line, and all of the text follows as the body.
- **Setting aside.** Under the name that QUIT gives it, a note is still a note, and no other file
  becomes one. If its subject has up to 224 bytes, its headers are the same under that name.
- **IDs.** Two messages have the same ID exactly when their files had the same checksum and modification
  time at sign-in, in whole seconds. Two notes also need headers with the same checksum, and a note
  never shares an ID with a file that isn't one. An ID has 1 to 70 characters from ! to ~. UIDL with a
  number gives that message's ID, or -ERR if it's marked or there's none. A full UIDL has a line with
  the right ID for each row of LIST.
- **Previews.** If a preview finishes, and the file didn't change while it was read, a mail program
  gets the message up to its first empty line and the lines asked for, or all of it if there are too
  few. That's the start of what RETR would give it.
- **Looking.** No command between sign-in and QUIT changes a file.
- **Signing in.** A mailbox only opens for the name whose password the library has just accepted, and
  the hash that's looked up for a name is the one in its file. The folder is locked, exclusively,
  before it's listed.
- **Damaged files.** A mailbox only fails to open if its folder can't be opened, locked or listed, or
  the library reports too many open files, a held file or a shutdown.
- **A changed account.** A signed-in command is only carried out, QUIT included, if the account's file
  was read after it arrived, and still held the hash that the session began with.
- **A replaced folder.** A signed-in command is only carried out, QUIT included, if the mailbox's place
  was looked up after it arrived, and had the device and inode of the folder that was opened for that
  translator.

## What's checked on every call
Staff can change a file at any time, so each download, preview and removal compares its inode, size,
modification time and a checksum of its text with those from sign-in. It's proved that no download or
preview is ended, and no file removed, until that check has passed. It's proved too that each checksum
is the xxHash of every byte of the file, if that didn't change while it was read, and that a file is
only removed if the system didn't then report it open for writing.

## What's only tested
The proved rules rely on these, which are only tested:
- A command and its numbers are read correctly from a line, beyond what "Removal" says.
- A reply is written out as it was worked out. That's only proved of a message's text.
- The files of a name's hash and mail are the right ones. The library is given that hash and the whole
  password that was sent, and a wrong password is refused.
- A note's subject matches its file's name, and a set-aside name fits on a disk.
- A change to a file gives another checksum.

So are these:
- Every valid command is accepted and gets the right reply, including in generated sessions that are
  compared with a plain model.
- Messages come in the right order, and links, pipes, folders and hidden or unfinished files aren't
  among them. That includes collecting mail during a slow copy, whoever owns the file.
- The files beside a damaged one are all offered.
- An ID survives restarts, a restore, a QUIT that fails and renames that don't change what's sent. A
  revision or a corrected subject has a new one.
- A mailbox that's a link is refused, and so is a data/mail that leads out of the data folder.
- `set-password` keeps to the limits on a password's length, gives its files the right modes, and warns
  of just the files that a new account can collect. A start with no accounts is logged.
- No reply tells an outsider about someone's account, mail or session.
- A session whose account has changed, or whose folder was replaced, is closed by any line, even one
  that isn't a command. Other changes end no session, and a restored mailbox takes one new session.
- The lock keeps out a second session until a sign-off is over, and is freed however one ends.
- The marked files do go, and the others and any revisions stay, even with crashes and a failing disk.
- A real lease on a message or an account's file delays only its owner, at each step of a session, and
  changes no reply.
- A full server turns newcomers away or drops silent strangers, and never a translator.
- A stranger is closed after a minute, even one that keeps sending or doesn't read. The minute never
  cuts off a PASS that came in time, or a session that has signed in.
- The built server works with Python's POP3 client. The tests include a 200 MB chapter, previews of one
  while another session goes on, 20,000 messages, 100 sessions, a full server, and replaced files on a
  real disk.

`stet test --scripts` runs all of those. It skips test/damaged_files.py without strace, and the scripts
that take leases on any system but Linux. slow/sign_in_minute.py tries the minute on a real clock, which
takes six minutes. Run it in an empty folder, with tmp/main's full path in PROGRAM and a free port in
PORT.
