// Lines that aren't well formed.
import server/scenarios { write_bytes }
import ./cast { posted, with_broker }

with scenarios

test "a line that isn't a command closes the connection, and the lines after it aren't run" {
  with_broker(() => {
    reply = write_bytes("esi", "HELLO\nSHOW d1\n", 1s)
    expect reply.bytes() == "ERR unknown_command there's no such command\n"
    expect reply.is_closed()
  })
}

test "a name that isn't ASCII is refused as such in any encoding, and the next report is filed" {
  letter: List<u8> = each([0xc3, 0xad], [0xed])  // í in UTF-8 and in Latin-1
  with_broker(() => {
    requests =
      concat(["REPORT d1 kof", letter, " eagles p1 {posted}\nREPORT d2 ama eagles p2 {posted}\n"])
    replies = write_bytes("eagles", requests, 1s).bytes().utf8_lossy()
    expect replies.starts_with("ERR bad_name ")
    expect replies.ends_with("\nOK recorded report=1 adds_up=yes status=pending\n")
  })
}

test "a line that's too long closes the connection" {
  with_broker(() => {
    reply = write_bytes("esi", "SHOW {"v".repeat(5_000)}\n", 1s)
    expect reply.bytes().starts_with("ERR too_long")
    expect reply.is_closed()
  })
}
