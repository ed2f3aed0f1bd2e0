// Who gets a place when the server has none left.
import server/scenarios { wait, write_bytes, write_bytes_until }
import ./helpers/client { ask, connect, mark, sign_in, sign_off }
import ./helpers/machine { with_room_for_two }
import ./helpers/replies { busy }

test "a full server turns a newcomer away, and never drops a translator for them" with scenarios {
  with_room_for_two(() => {
    sign_in("ann")
    mark(1)
    sign_in("bo")
    wait(each(0s, 30s, 9m))
    reply = write_bytes_until("newcomer", "", 30s, so_far => so_far.is_closed())
    expect reply.bytes() == "{busy}\r\n"
    expect reply.is_closed()
    expect ask("ann", "STAT") == "+OK 0 0"
    expect ask("bo", "STAT") == "+OK 1 8"

    sign_off("ann")
    connect("later")
  })
}

test "a full server drops a silent client who hasn't signed in, to make room" with scenarios {
  with_room_for_two(() => {
    sign_in("ann")
    connect("silent")
    if each(false, true) { expect ask("silent", "USER bo") == "+OK now send PASS" }
    wait(30s)
    sign_in("bo")
    expect write_bytes("silent", "", 1s).is_closed()
    expect ask("ann", "STAT") == "+OK 1 9"
  })
}
