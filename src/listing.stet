// The messages of one session, and their numbers. Nothing here touches the disk.
import io

pub data Message {
  file: io.Entry,  // as it was at sign-in
  size: Size,      // as the translator receives it
}

// The message numbered n is `messages[n - 1]`.
pub type Listing { pub readonly messages: List<Message> }

pub fn Listing.new(take messages: List<Message>) -> Listing { Listing { messages } }

pub fn Listing.get(self, number: Int) -> read Message? {
  claim result == @messages.get(number - 1)

  if 1 <= number <= @messages.size { @messages[number - 1] } else { none }
}

// A line of the reply to LIST.
pub data Row { number: Int, size: Size }

pub fn Listing.rows(self) -> List<Row> {
  var rows = List<Row>()
  for index, message in @messages { rows.push(Row { number: index + 1, size: message.size }) }

  rows
}
