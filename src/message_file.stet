// Reading a message's file. Staff may replace or rewrite one at any time, and what it holds then
// isn't the message that has its number. That's one kind of `Trouble`, which is all that these
// functions fail with.
//
// Its `Stat` doesn't always show that, since a copy can keep the size and the time, and a new file
// is often given the inode of one that was just removed. So each read compares a checksum too.
import file_details
import io
import system
import xxh
import ./leases
import ./listing { Message }
import ./note
import ./trouble { Trouble }
import ./wire

const max_chunk_size = 256 << 10

// The longest that a copy is expected to pause between two writes.
const max_copy_pause = 1m

pub fn measure(folder: io.Folder, entry: io.Entry) -> Message {
  // **At the size that was listed.** It's the size at which all of the file's text will arrive,
  // with its heading if it's a note.
  claim every text: List<u8> {
    if succeeds and io.holds(folder.name_of(entry.name), text) {
      result.size == wire.received(note.heading(entry.name) + text).size
    }
  }

  claim if succeeds {
    is_checksum_of_all(folder.name_of(entry.name), result.checksum)
  }

  claim if succeeds { result.file == entry }
  claim never uses files except [files.read]

  file = open_listed(folder, entry.name, entry.stat)
  if may_be_unfinished(folder, entry) { fail Trouble.being_written(folder, entry.name) }

  changed = time_of_last_change(file)
  var chunks = Chunks(file, entry.stat, expected: none), counter = wire.Counter()
  heading = note.heading(entry.name)
  counter.add(heading)
  while chunks.advance() {
    invariant chunks.file.name == file.name and counter.text == heading + chunks.text
    invariant chunks.has_skipped_nothing()

    counter.add(chunks.current())
  }

  Message { file: entry, size: counter.finish(), checksum: chunks.checksum.digest(), changed }
}

// The system can't tell who has a file open if it's another user's, or on a network disk. Then its
// time is all there is to go by, and that may come from a clock that's a little ahead of ours.
fn may_be_unfinished(folder: io.Folder, entry: io.Entry) -> Bool {
  if leases.is_open_for_writing(folder, entry.name) is some(is_open) { return is_open }
  (Clock.now() - entry.stat.modified.moment()).abs() < max_copy_pause
}

// A listed message's open file.
pub type MessageFile { pub readonly file: io.File, pub readonly message: Message }

// Opens the message's file, which now has this name, and reads it through.
pub fn open_checked(folder: io.Folder, name: Str, message: Message) -> MessageFile {
  claim if succeeds { was_read_as(message) }
  claim if succeeds { is_checksum_of_all(folder.name_of(name), message.checksum) }
  claim never uses files except [files.read]
  claim before io.Folder.open(_, opened_name) { opened_name == name }

  opened = MessageFile { file: open_listed(folder, name, message.file.stat), message }
  opened.check_text()
  opened
}

pub fn open_to_send(folder: io.Folder, message: Message) -> MessageFile {
  opened = MessageFile { file: open_listed(folder, message.file.name, message.file.stat), message }

  // The download checks the text too, but only once it's too late to refuse with -ERR.
  if time_of_last_change(opened.file) != message.changed { opened.check_text() }
  opened
}

fn open_listed(folder: io.Folder, name: Str, listed: io.Stat) -> io.File {
  file = leases.open(folder, name)
  check_stat(file, listed)
  file
}

fn check_stat(file: io.File, listed: io.Stat) {
  stat = file.stat() catch e { fail Trouble.of(e) }
  if stat != listed { fail Trouble.changed(file) }
}

fn time_of_last_change(file: io.File) -> system.FileTime {
  file_details.metadata_of(file).changed catch e { fail Trouble.of(e) }
}

fn MessageFile.check_text(self) {
  claim if succeeds { is_checksum_of_all(@file.name, @message.checksum) }

  var chunks = @chunks()
  while chunks.advance() {
    invariant chunks.file.name == @file.name and chunks.expected == @message.checksum
    invariant chunks.has_skipped_nothing()
  }
}

pub fn MessageFile.chunks(self) -> Chunks { Chunks(@file, @message.file.stat, @message.checksum) }

// Whether a file has just been read to its end, and had this message's `Stat` and checksum.
pub spec fn was_read_as(message: Message) -> Bool {
  last Chunks.advance(chunks) returned false
    and chunks.checksum.digest() == message.checksum
    and last io.File.stat returned stat
    and stat == message.file.stat
}

// Whether it's the checksum of every byte of the file, supposing that its reads have all agreed.
pub spec fn is_checksum_of_all(file_name: Str, checksum: u64) -> Bool {
  every text: List<u8> {
    if io.holds(file_name, text) { checksum == xxh.xxh64_spec(text, 0) }
  }
}

// One read of a file, from its start to its end.
pub type Chunks {
  pub readonly file: read io.File,
  listed: io.Stat,
  expected: u64?,  // the checksum, unless this is the first read
  buffer: List<u8>,
  filled: Size = 0,           // how much of the buffer is the current chunk
  pub readonly at: Size = 0,  // where that chunk ends in the file
  checksum: xxh.Xxh64 = xxh.Xxh64.new(),
  pub readonly text: ProofOnly<List<u8>> = proof_only([]),  // all the chunks so far
} where filled <= buffer.size
  // **No byte is left out** of the checksum.
  claim @checksum.is_after_add(xxh.Xxh64.new(), @text)
  claim @checksum.digest() == xxh.xxh64_spec(@text, 0)

// Whether the chunks so far are the start of the file, supposing that its reads have all agreed.
pub spec fn Chunks.has_skipped_nothing(self) -> Bool {
  every text: List<u8> {
    if io.holds(@file.name, text) { @at <= text.size and @text == text[..@at] }
  }
}

fn Chunks.new(file: io.File, listed: io.Stat, expected: u64?) -> Chunks {
  buffer = List.filled(listed.size.clamp(1, max_chunk_size), u8(0))
  Chunks { file, listed, expected, buffer }
}

pub fn Chunks.current(self) -> [u8] { @buffer[..@filled] }

// Reads the next chunk. Returns false at the end, but only if that was the listed message.
pub fn Chunks.advance(edit self) -> Bool {
  @filled = @file.read_at(@at, edit @buffer) catch e { fail Trouble.of_read(e) }
  if @filled > @listed.size - @at { fail Trouble.changed(@file) }
  @at += @filled
  spec before = @checksum
  @checksum.add(@buffer[..@filled])
  proof xxh.adds_join64(xxh.Xxh64.new(), before, @checksum, @text, @buffer[..@filled])
  @text = proof_only(@text + @buffer[..@filled])
  if @filled > 0 { return true }

  check_stat(@file, @listed)
  if @expected is some(listed) and @checksum.digest() != listed { fail Trouble.changed(@file) }
  false
}
