# Notes

## Open questions
None.

## What must always hold
1. My mail is only removed when I have marked it and then signed off with QUIT. A dropped
   connection, an idle timeout or a stopped server removes nothing.
2. Signing off never removes a message that I didn't mark, even one that came under the same file name.
   That includes a revision that I haven't seen, wherever in the file it differs.
3. A message keeps its number for my whole session, whatever I mark and whatever arrives.
4. A chapter arrives whole, at the size that was listed, even if its lines begin with a period.
   If it can't, my mail program is never told that it did.
5. Nobody gets into my mailbox without my password, or can go on using it once I've changed that.
6. My mailbox has one session at a time, and is free again however that session ends. Two sessions
   never both go on with it, even when staff replace its folder.
7. Someone else's held file never holds up my session.
8. A client that doesn't sign in loses its place after a minute, and I never lose mine that way once
   I've signed in.
9. A message keeps its ID for as long as it's unchanged, and a revision never hides behind an ID that
   I already have.
10. A preview that finishes is exactly the start of the message that was listed under that number
    and ID.
11. Looking at my mail never removes or changes it.
12. Every line of a note reaches me in the body of its message, and none is taken for a header.
13. A file that isn't a note is sent exactly as it was before there were notes.
14. A damaged file never keeps me from my other mail, and is never removed unread.
15. A note with a subject of up to 224 bytes keeps that subject and its ID, however QUIT fails.

## Other rules
- Messages are numbered oldest first by modification time, then by file name. One that arrives
  during a session appears in the next, unless it's still held back as unfinished.
- A replaced file is a new message, and removing a file takes it back. To RETR, TOP and QUIT, one with
  the same text, size, modification time and inode is the same message. That's stricter than an ID.
- A note is a message file whose name ends in ".txt", in any mix of cases, whatever it holds. It's sent
  as four header lines, an empty line and its text. Those lines count toward its size, and are its
  headers for TOP.
- A note's subject is the bytes of its name at sign-in, less that one ending, with a space for each
  ASCII control character (0 to 31, and 127). Bytes that aren't UTF-8 are sent as they are.
- Two messages have the same ID exactly when their files have the same bytes and the same modification
  time, in whole seconds, and either neither is a note or both are notes with the same subject.
  Identical copies keep their own numbers and marks. Within a session, a number's ID is the one from
  sign-in, whatever happens to its file.
- Renaming a note changes its ID if it changes its subject, so that a corrected one isn't hidden.
- UIDL lists the messages that LIST does, and refuses the numbers that LIST does.
- TOP sends a message up to and including its first empty line, and then as many lines as were asked
  for. With no empty line, or too few lines, it sends all of it. A line is empty if nothing comes
  before its LF or CR LF. The count is digits alone, of any size.
- CAPA lists TOP, UIDL, USER and RESP-CODES, before and after sign-in. It may come between USER and
  PASS, as may a line that isn't a command. Any other command there, even UIDL or TOP, cancels the USER.
- A message whose last line has no line ending is given one, which counts toward its size.
- Folders, pipes and symbolic links in a mailbox are ignored. At sign-in, a file that can't be looked
  up, opened or read is left out and logged. But the sign-in is refused if the folder can't be listed,
  the server is out of open files, or a file stays held. A read that times out counts as damage.
- RETR or TOP of a file that has changed or gone since sign-in gets -ERR, even if the change is past
  the lines asked for. If the change only shows during the download, the connection is reset.
- A sign-in, RETR, TOP or QUIT that needs a file which another program has leased waits for it, and then
  gets its usual answer. The mailbox stays locked meanwhile, even if the client has gone. Linux takes
  a lease away after 45 s by default, and a file that's still held after a minute counts as a failure.
- QUIT reads each marked file again before removing it. One that it can't read is kept, with -ERR,
  and so is one that the system says is open for writing.
- QUIT removes marked mail even on a full disk, since that's how to make room.
- A QUIT that crashes or fails partway may leave some messages that were marked, or their revisions.
  They're still offered, though their files may be named set-aside-… from then on. A note is still a
  note, since it's named "set-aside-", 16 lower-case hex digits, "-", and its subject and ".txt". That
  prefix is never part of a subject, even if staff wrote it. A subject of over 224 bytes is then cut to
  fit, though never inside a UTF-8 character, and the note gets a new ID.
- A name has 1 to 40 ASCII letters, digits or any of `. _ - @`, and can't begin with a period. Its
  case is ignored, and its folder's name is in lower case.
- `set-password` warns of old mail before it saves the password. Its count includes files that are
  unfinished, or can't be read or looked up. If it can't count at all, it warns of that and goes on.
- An account is a file, or a link to one, with a valid name in lower case. The "no accounts" line is also
  logged if data/accounts can't be listed, with the reason.
- A password has at least 8 characters and at most 240 bytes, and can't be one of the most common.
- A refused PASS closes the connection, unless it lacked a USER just before it. An unknown name and a
  wrong password get the same reply. After five wrong guesses, sign-ins are told to try again later.
- Only the right password gets "-ERR [IN-USE] the mailbox is locked by another session", or "-ERR can't
  open the mailbox". A mailbox that's a link gets the second, wherever it leads, and that's logged.
- A PASS that arrives within the minute is answered, however long the check or the listing takes. One
  that's queued behind replies which its client isn't reading only counts once the server gets to it.
  A refusal that can't be sent by the end of the minute, or a second after the check, is dropped.
- If `set-password` is run for an open session's account, or its file goes or can't be read, the
  session's next line gets -ERR and the connection is closed. A silent one keeps the lock until the
  idle limit, and a download that has begun goes on.
- If a session's folder isn't the one at data/mail/NAME when its next line is read, or that can't be
  told, the line gets -ERR and the connection is closed, with nothing removed. A link to the folder
  doesn't count. A sign-in, a download or a QUIT that has begun finishes in the old folder. One that's
  moved away and back between two lines ends no session, and nor do changes inside it.
- An unknown command, or a line of over 512 bytes, gets -ERR and leaves the connection open.
- A full server drops silent clients who haven't signed in, to make room for new ones. If there are
  none, a new client gets -ERR and is disconnected.
- A new mailbox is closed to users outside the server's group. Staff in that group can deliver to it
  if `set-password` ran with a umask such as 007.
