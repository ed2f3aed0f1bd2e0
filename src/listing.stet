// The messages of one session, and their numbers. Nothing here touches the disk.
import io
import system
import xxh
import ./note

pub data Message {
  file: io.Entry,  // as it was at sign-in
  size: Size,      // as the translator receives it
  checksum: u64,   // of the file's bytes
  // When the file last changed in any way. Unlike its modification time, no copy can keep this.
  changed: system.FileTime,
}

// What UIDL calls the message. Mail programs keep IDs for years, so any change to how they're
// written would have every translator download all their mail again.
//
// It leaves out the file's name and inode, and fractions of a second, which a rename or a restore
// from a backup can change. But a note's subject is part of the message, so that's in its ID.
pub fn Message.id(self) -> Text {
  // RFC 1939 allows no other characters, and no more of them.
  claim 1 <= result.size <= 70 and every byte in result.bytes { byte is '!'..='~' }

  file_id = "{u64.wrap(@file.stat.modified.seconds).hex(16)}{@checksum.hex(16)}"
  heading = note.heading(@file.name)
  if heading.is_empty() { file_id } else { "{file_id}{xxh.xxh64(heading).hex(16)}" }
}

// **An ID stands for a text, a time and a note's subject.** Nothing else changes it, and a change
// to any of them does.
pub proof fn same_id_means_same_message(a: Message, b: Message) {
  spec a_heading = note.heading(a.file.name)
  spec b_heading = note.heading(b.file.name)
  claim (a.id() == b.id())
    == (a.checksum == b.checksum
      and a.file.stat.modified.seconds == b.file.stat.modified.seconds
      and (a_heading.size == 0) == (b_heading.size == 0)
      and xxh.xxh64_spec(a_heading, 0) == xxh.xxh64_spec(b_heading, 0))
}

// The message numbered n is `messages[n - 1]`. It keeps its place when it's marked for deletion.
pub type Listing { pub readonly messages: List<Message>, pub readonly marks: Set<Int> = Set() }
  // **Numbers hold steady.**
  claim every method { identical(@messages, old @messages) }

pub fn Listing.new(take messages: List<Message>) -> Listing {
  claim result.marks.is_empty()

  Listing { messages }
}

// Returns none if no message has that number, or if it's marked.
pub fn Listing.get(self, number: Int) -> read Message? {
  claim (result is not none) == (1 <= number <= @messages.size and not @marks.has(number))
  claim if result is some(message) { identical(message, @messages[number - 1]) }

  if not 1 <= number <= @messages.size or @marks.has(number) { return none }
  @messages[number - 1]
}

// Returns false if there's no such message to mark.
pub fn Listing.mark(edit self, number: Int) -> Bool {
  claim result == (1 <= number <= @messages.size and not (old @marks).has(number))
  claim every other: Int {
    @marks.has(other) == ((old @marks).has(other) or (result and other == number))
  }

  @get(number) is not none and @marks.add(number)
}

pub fn Listing.unmark_all(edit self) {
  claim @marks.is_empty()

  @marks = Set()
}

pub fn Listing.marked(self) -> List<Message> {
  claim every message in result {
    any index in 0..@messages.size { @marks.has(index + 1) and @messages[index] == message }
  }

  claim every index, message in @messages {
    if @marks.has(index + 1) { result.has(message) }
  }

  var marked = List<Message>()
  for index, message in @messages {
    if @marks.has(index + 1) { marked.push(message) }
  }

  marked
}

// A line of the reply to LIST.
pub data Row { number: Int, size: Size }

// There's a row for each message that isn't marked.
pub fn Listing.rows(self) -> List<Row> {
  claim every row in result {
    1 <= row.number <= @messages.size
      and not @marks.has(row.number)
      and row.size == @messages[row.number - 1].size
  }

  claim every index in 0..@messages.size {
    @marks.has(index + 1) or any row in result { row.number == index + 1 }
  }

  // They're in order, so none is listed twice.
  claim every index in 1..result.size { result[index - 1].number < result[index].number }

  var rows = List<Row>()
  for index, message in @messages {
    number = index + 1
    if not @marks.has(number) { rows.push(Row { number, size: message.size }) }
  }

  rows
}

// The reply to STAT.
pub data Totals { count: Size = 0, size: Int = 0 }

// Each message that isn't marked counts once, at its listed size.
pub fn Listing.totals(self) -> Totals {
  spec unmarked = range_list(0, @messages.size).filter(index => not @marks.has(index + 1))
  claim result.count == unmarked.size
  claim result.size == unmarked.sum(index => @messages.get(index)?.size else 0)

  var totals = Totals {}
  for index, message in @messages {
    if @marks.has(index + 1) { continue }
    totals.count += 1
    totals.size += message.size
  }

  totals
}
