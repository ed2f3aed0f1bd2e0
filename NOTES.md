# Notes

## Open questions
- Should staff be able to take back or revise a message by replacing its file? The spec only speaks
  of placing files. For now a replaced file counts as a new message, so it's never deleted unread.

## What must always hold
1. My mail is only removed when I have marked it and then signed off with QUIT. A dropped
   connection, an idle timeout or a stopped server removes nothing.
2. Signing off never removes a message that I didn't mark, even one that came under the same file name.
3. A message keeps its number for my whole session, whatever I mark and whatever arrives.
4. A chapter arrives whole, at the size that was listed, even if its lines begin with a period.
   If it can't, my mail program is never told that it did.
5. Nobody gets into my mailbox without my password.
6. My mailbox has one session at a time, and is free again however that session ends.
