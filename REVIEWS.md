# Reviews

## 2027-01-06, at 20bcce2
Two small bugs, both seen in the built server. Neither lost unread mail.

### Bugs, worst first
1. **Restoring a mailbox's folder during a session lets a second session in.**
   - Input: Ann has 1.eml and 2.eml. Run `cp -a data/mail/ann backup`. She signs in and sends `DELE 1`.
     Run `mv data/mail/ann old && cp -a backup data/mail/ann`. She signs in on a second connection, and
     then sends `QUIT` on the first.
   - Right answer: the two sessions are never both signed in. SPEC.md says that a session locks its
     mailbox against a second sign-in, as does rule 6 in NOTES.md. README.md speaks of restoring
     backups, and doesn't say to stop the server first.
   - What it did: the second PASS got +OK, and both sessions went on answering. The first one's QUIT got
     "+OK goodbye" and removed old/1.eml, which was by then outside the data folder, while
     data/mail/ann/1.eml stayed. A second session also gets in after `rm -r` in place of `mv`.
2. **A crash during QUIT cuts a 66-byte subject and changes its ID, if the name isn't UTF-8.**
   - Input: a note named "Вопрос к переводчику о названии усадьбы в двенадцатой главе романа.txt" in
     Windows-1251. Sign in, and send `UIDL 1` and `DELE 1`. Take a write lease on the file so that QUIT
     waits, send `QUIT`, and kill the server. Restart it, sign in, and send `UIDL 1` and `TOP 1 0`.
   - Right answer: the same subject and ID (rule 9). NOTES.md says that such bytes are sent as they are,
     and that only a subject of over 224 bytes is cut. It's minor, since README.md asks for UTF-8 names.
   - What it did: the subject was cut to 62 bytes, under a new ID.

### For the owner to decide
Each of these was tried, and breaks no written rule.
- **Should a note whose subject begins with a period be left out without a word?** "...und dann.txt"
  counts as hidden, so the question is never delivered, and nothing is logged.
- **Should a name that's used again get the old mail?** After data/accounts/bo is removed,
  `set-password bo` gives the next Bo all that the last one left, with no warning.
- **May a failed QUIT cut a long subject?** This is open in NOTES.md. After a kill, one of 80 Chinese
  characters came back with 74, under a new ID, and the full name was gone from the disk.

These limits are in README.md already, and can hurt as it says:
- Where the system can't tell who has a file open, half of a plain copy that stalled for 61 s was
  collected and removed, and its second half was lost. So was text added to a marked note that staff
  had opened just before QUIT. Neither staff nor the translator saw an error.
- After a password change, a silent old session still locks out the translator with the new password.
- Two different files that were made to share a checksum, with the same time, got the same ID.

### What else was tried, and was right
- LIST, RETR, TOP and removal of 523 files against a separate model, with every byte that a name can
  have, 255-byte names, and periods, CRs and NULs at the edges of chunks.
- Odd numbers, counts, passwords and file times, a 5 MB line, and a QUIT with no line ending.
- Hard and symbolic links, a linked data folder, and leases on a message and on an account's file.
- 300 translators signing in at once, 20 sign-ins racing for one mailbox, and wrong guesses.
- 4,000 sessions while staff kept replacing 2,048 notes. Every last revision arrived.
- A stop and a kill during QUIT, commands sent ahead of a 30 MB download, and a slow download that
  outlasted the ten-minute idle limit.
- 50,000 notes: 1.2 s to sign in, 13 s to fetch and mark, and 3.4 s to remove. Neither that nor a
  stranger's flood of lines held up another session for more than about 30 ms.

Not tried: a full disk, a network disk, a disk that stops answering, and a power cut.

## 2027-01-06, at 582e5bd
A second review of the same code, looking where the first didn't. It found no new bug. The two above
are still open. Disk faults were made by strace in the built server's system calls, not by a real disk.

### For the owner to decide
Each of these was seen in the built server, and an owner could fairly accept it. The first two lost mail.
- **Should README.md warn that the one-minute wait relies on the clocks agreeing?** With the system
  unable to tell who has a file open, half of a plain copy was dated 90 s ahead, as a file share with a
  wrong clock would date it. It was collected and removed at once, and its second half was lost. So was
  one dated 90 s behind. README.md only warns of a copy that stalls, though it asks for a local disk.
- **Should a QUIT that's sent ahead count, if the chapter never arrived?** A client sent `RETR 1`,
  `DELE 1` and `QUIT` together, and closed without reading. A 50 KB chapter was removed, and a 500 KB
  one was kept. The client did send QUIT, and CAPA doesn't invite sending commands ahead.
- **Should one damaged file shut the whole mailbox?** When reading one of three files gave an I/O
  error, PASS got "-ERR can't open the mailbox", so the other two couldn't be collected. The log names
  the file. NOTES.md only leaves out a file that the server isn't allowed to read.
- **Should QUIT say +OK when a marked chapter was renamed, and so stays?** Ann fetched and marked 1.eml,
  and staff renamed it to 01.eml. QUIT got "+OK goodbye", and her next session had it under the same ID.
  The tests take a renamed file as gone, but NOTES.md says that to QUIT, one with the same text, size,
  time and inode is the same message.
- **Should other programs' leftovers be delivered?** An editor's backup "P.txt~", an abandoned upload
  "c.eml.filepart" and "Thumbs.db" each arrived as a message.
- **Should a note's long lines be wrapped?** A paragraph of 2,500 bytes on one line is sent as it is, as
  the ticket asks. curl takes it, but Python's POP3 client fails with "line too long".
- **Should `serve` say that its data folder is missing?** With a mistyped `--data`, it starts, tells
  Ann "wrong name or password", and logs nothing about it.
- **May timing show that a translator has signed in lately?** After five wrong guesses, "try again
  later" took 8 ms for a name that had signed in from the same address, and 0.1 ms for another account
  or an unknown name. It didn't give away the password. README.md says that timing isn't compared.

A disk that stops answering holds up everyone, as README.md says. A rename that took 3 s in Ann's QUIT
kept Bo's NOOP waiting until it ended.

### What else was tried, and was right
- QUIT with a full disk, a used-up quota, a read-only disk, and failing renames, removals and syncs.
  Unmarked mail stayed, IDs held and the lock was freed. Also a log that can't be written.
- Passwords with outer spaces, colons, NULs, a byte-order mark, 240 bytes and either form of an accent.
  Odd names, the terminal's prompt with Ctrl-C and Ctrl-D, and 24 runs of `set-password` at once.
- Guessing under a name in different cases, odd `--data` and `--idle-limit` values, and IPv6.
- A data folder that's made, replaced or linked elsewhere between sessions, links in place of data/mail
  and data/accounts, and two servers on one folder, one of them killed with mail marked.
- A full server of 192 sessions, 191 of them waiting on one leased chapter in RETR and then in QUIT.
  A lease that's never given up, two revisions around a waiting QUIT, and a file mapped for writing.
- Half-closed and reset connections, and half a line or an endless one at the idle limit.
- Three downloads at 3 to 6 KB a second, which took 14 to 17 minutes and then signed off.
- A 4.5 GB message, and 4,500 connections that were dropped early. The server held under 5 MB afterwards.

Not tried: a real network disk and a power cut.
