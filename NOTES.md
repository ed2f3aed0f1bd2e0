# Notes

## Open questions
None.

## What must always hold
1. My mail is only removed when I have marked it and then signed off with QUIT. Looking at it never
   removes or changes it, and a dropped connection, an idle timeout or a stopped server removes nothing.
2. Signing off never removes another message that came under a marked one's file name. That includes a
   revision that I haven't seen, wherever in the file it differs.
3. A message keeps its number for my whole session, whatever I mark and whatever arrives.
4. A chapter arrives whole, at the size that was listed, even if its lines begin with a period. If it
   can't, my mail program is never told that it did.
5. A preview that finishes is exactly the start of the message that was listed under that number and ID.
6. Every line of a note reaches me in the body of its message, and none is taken for a header.
7. A message keeps its ID for as long as it's unchanged, and a revision never hides behind an ID that I
   already have. However QUIT fails, a note with a subject of up to 224 bytes keeps that subject and ID.
8. Nobody gets into my mailbox without my password, or can go on using it once I've changed that.
9. My mailbox has one session at a time, and is free again however that session ends. Two sessions
   never both go on with it, even when staff replace its folder.
10. A client that doesn't sign in loses its place after a minute, and I never lose mine that way once
    I've signed in.
11. Someone else's held file never holds up my session.
12. A damaged file never keeps me from my other mail, and is never removed unread.

## Other rules
These are the ones that neither SPEC.md nor README.md gives.

### Accounts
- A name has 1 to 40 ASCII letters, digits or any of `. _ - @`, and can't begin with a period. Its
  case is ignored, and its folder's name is in lower case.
- A password has at least 8 characters and at most 240 bytes, and can't be one of the most common.
- An account is a file, or a link to one, with a valid name in lower case. The "no accounts" line is also
  logged if data/accounts can't be listed, with the reason.
- `set-password` warns of old mail before it saves the password. Its count includes files that are
  unfinished, or can't be read or looked up. If it can't count at all, it warns of that and goes on.
- A new mailbox is closed to users outside the server's group. Staff in that group can deliver to it
  if `set-password` ran with a umask such as 007.

### Connecting and signing in
- An unknown command, or a line of over 512 bytes, gets -ERR and leaves the connection open.
- A full server drops silent clients who haven't signed in, to make room for new ones. If there are
  none, a new client gets -ERR and is disconnected.
- CAPA lists TOP, UIDL, USER and RESP-CODES, before and after sign-in. It may come between USER and
  PASS, as may a line that isn't a command. Any other command there, even UIDL or TOP, cancels the USER.
- A refused PASS closes the connection, unless it lacked a USER just before it. An unknown name and a
  wrong password get the same reply. After five wrong guesses, sign-ins are told to try again later.
- Only the right password gets "-ERR [IN-USE] the mailbox is locked by another session", or "-ERR can't
  open the mailbox". A mailbox that's a link gets the second, and that's logged.
- A PASS that arrives within the minute is answered, however long the check or the listing takes. One
  that's queued behind replies which its client isn't reading only counts once the server gets to it.
  A refusal that can't be sent by the end of the minute, or a second after the check, is dropped.
- A file that can't be looked up, or whose read times out, counts as damaged. But a sign-in is refused
  if the folder can't be listed, the server is out of open files, or a file stays held.

### During a session
- Messages are numbered oldest first by modification time, then by file name. One that arrives
  during a session appears in the next, unless it's still held back as unfinished.
- A replaced file is a new message, and removing a file takes it back. To RETR, TOP and QUIT, one with
  the same text, size, modification time and inode is the same message. That's stricter than an ID.
- RETR or TOP of a file that has changed or gone since sign-in gets -ERR, even if the change is past
  the lines asked for. If the change only shows during the download, the connection is reset.
- To TOP, a line is empty if nothing comes before its LF or CR LF, and a message with no empty line is
  sent whole. The count is digits alone, of any size.
- A note's subject comes from its name at sign-in, and loses only the last ".txt". Bytes that aren't
  UTF-8 are sent as they are.
- A sign-in, RETR, TOP or QUIT that needs a file which another program has leased waits for it, and then
  gets its usual answer. The mailbox stays locked meanwhile, even if the client has gone. Linux takes
  a lease away after 45 s by default, and a file that's still held after a minute counts as a failure.
- A session that ends for its account or its folder gets -ERR for that line. A sign-in or a download
  that has begun goes on, in the old folder if there's a new one.
- Any run of `set-password` for its account ends a session, and so does an account that can't be read.
- A folder isn't in its place if that can't be told, or if only a link to it is there. One that's moved
  away and back between two lines ends no session, and nor do changes inside it.

### Signing off
- A marked file that QUIT can't read again is kept, with -ERR, and so is one that the system says is
  open for writing.
- QUIT removes marked mail even on a full disk, since that's how to make room.
- A QUIT that fails partway may leave a marked message's revision set aside too, and it's still offered.
- "set-aside-", 16 lower-case hex digits and "-" at the start of a note's name are never part of its
  subject, even if staff wrote them. A subject that's cut to fit is never cut inside a UTF-8 character.
