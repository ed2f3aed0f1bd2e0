// Generated runs of commands, arrivals and sessions, against a plain model of a mailbox.
import server/scenarios { close }
import ./helpers/client { ask, id_of, mark, sign_in, sign_off }
import ./helpers/machine { with_server }
import ./helpers/models { other_headers }
import ./helpers/replies { no_such_message, top_follows }
import ./helpers/staff { deliver, files_left }

type Number = Int where 0 <= it <= 5
type Step = dele(Number) | retr(Number) | top(Number) | rset | arrival | quit | hang_up
type Steps = List<Step> where it.size <= 12

// The mailbox as the spec describes it. The files' names are in the order that they arrived.
data Model {
  on_disk: List<Text>,
  numbered: List<Text>,
  marked: List<Text> = [],
  ids: Map<Text, Text> = Map(),  // the ID that each file on the disk was first given
}

fn Model.find(self, number: Int) -> Text? {
  name = try @numbered.get(number - 1)
  if @marked.has(name) { none } else { name }
}

// Every message has its own text and size.
fn text_of(name: Str) -> Text { "{name}\r\n".repeat(name.size) }

fn is_note(name: Str) -> Bool { name.ends_with(".txt") }

fn headers_of(name: Str) -> Text {
  if is_note(name) { "Subject: {name.trim_suffix(".txt")}\r\n{other_headers}" } else { "" }
}

fn message_of(name: Str) -> Text { headers_of(name) + text_of(name) }

fn Model.expect_listing(self) {
  var lines = "", id_lines = "", count = 0, total = 0
  for index, name in @numbered {
    if @marked.has(name) { continue }
    lines.add("{index + 1} {message_of(name).size}\r\n")
    id_lines.add("{index + 1} {@ids.get(name) else panic("it was given one at sign-in")}\r\n")
    count += 1
    total += message_of(name).size
  }

  expect ask("ann", "STAT") == "+OK {count} {total}"
  expect ask("ann", "LIST").cut('\n').1 == "{lines}."
  expect ask("ann", "UIDL").cut('\n').1 == "{id_lines}."
}

// Every other one is a note.
fn Model.arrive(edit self) {
  length = (@on_disk.last()?.count("m") else 0) + 1
  name = "m".repeat(length) + if length % 2 == 0 { ".txt" } else { "" }
  deliver(name, text_of(name))
  @on_disk.push(name)
}

fn Model.take_step(edit self, step: Step) {
  match step {
    :dele(number) => if @find(number) is some(name) {
      mark(number)
      @marked.push(name)
    } else {
      expect ask("ann", "DELE {number}") == no_such_message
    }
    :retr(number) => {
      expect ask("ann", "RETR {number}") == match @find(number) {
        some(name) => "+OK {message_of(name).size} octets\r\n{message_of(name)}."
        none => no_such_message
      }
    }
    :top(number) => {
      expect ask("ann", "TOP {number} 0") == match @find(number) {
        some(name) if is_note(name) => "{top_follows}\r\n{headers_of(name)}."
        some(name) => "{top_follows}\r\n{text_of(name)}."
        none => no_such_message
      }
    }
    :rset => {
      expect ask("ann", "RSET") == "+OK nothing is marked"
      @marked = []
    }
    :arrival => @arrive()
    :quit => {
      sign_off("ann")
      @on_disk = @on_disk.filter(name => not @marked.has(name))
      @sign_in()
    }
    :hang_up => {
      close("ann")
      @sign_in()
    }
  }
}

fn Model.sign_in(edit self) {
  sign_in("ann")
  (@numbered, @marked) = (@on_disk, [])
  @ids.retain((name, _) => @on_disk.has(name))
  for index, name in @numbered {
    if @ids.has(name) { continue }
    id = id_of(index + 1)
    expect not @ids.values().has(id)
    @ids[name] = id
  }
}

test "any run of commands, arrivals and sessions goes as a plain model says" (steps: Steps)
    with scenarios {
  with_server(() => {
    var model = Model { on_disk: [], numbered: [] }
    for _ in 0..3 { model.arrive() }

    model.sign_in()
    for step in steps + [Step.quit] {
      model.take_step(step)
      model.expect_listing()
      expect files_left() == model.on_disk
    }
  })
}
