// Wires up boards at random, and compares the whole report with what a slow search expects.
import random
import ./helpers { read_pictures }
import ./report { Report }

// There are few names, so that they often meet. A board and a connector can have the same one.
type Name = Int where 0 <= it <= 9

// One board's picture of one connector.
data Socket { board: Name, connector: Name, is_small: Bool, is_supply: Bool }

// A connector on two boards, or on one if they're the same.
data Plug { socket: Socket, other_board: Name }

fn Socket.spell(self, name: Name) -> Text { "{if @is_small { "n" } else { "N" }}{name}" }

fn check(sockets: [Socket]) -> Report {
  drawn = sockets.map(socket => {
    label = if socket.is_supply { "V supply {socket.board + 1}V" } else { "NC" }
    "board: {socket.spell(socket.board)}\nconnector: {socket.spell(socket.connector)}\n"
      + "view: top\n{label} * o GND\n"
  })

  report.check(read_pictures(drawn.join("")))
}

// Keeps the first socket that has each key.
fn firsts(sockets: [Socket], key: fn(Socket) -> Int) -> List<Socket> {
  var found = List<Socket>()
  for socket in sockets {
    if found.all(earlier => key(earlier) != key(socket)) { found.push(socket) }
  }

  found
}

fn boards_joined_to(start: Name, sockets: [Socket]) -> Set<Name> {
  var boards = Set<Name>()
  _ = boards.add(start)
  for _ in sockets {
    for a in sockets {
      for b in sockets {
        if a.connector == b.connector and boards.has(a.board) { _ = boards.add(b.board) }
      }
    }
  }

  boards
}

fn expected_groups(sockets: [Socket]) -> List<Text> {
  var listed = List<Text>()
  for first in firsts(sockets, it => it.board) {
    joined = boards_joined_to(first.board, sockets)
    members = sockets.filter(it => joined.has(it.board))
    if joined.size == 1 or members[0] != first { continue }

    boards = firsts(members, it => it.board).map(it => it.spell(it.board))
    connectors = firsts(members, it => it.connector).map(it => it.spell(it.connector))
    listed.push("{boards.join(", ")} (on {connectors.join(", ")})")
  }

  listed
}

// Each connector's table and problems are what they'd be if it were checked alone.
fn expected_report(sockets: [Socket]) -> Report {
  var text = "", count = 0
  for first in firsts(sockets, it => it.connector) {
    alone = check(sockets.filter(it => it.connector == first.connector)).text.lines()
    for line in alone[..alone.size - 1] { text.add("{line}\n") }
    count += alone.count(line => line.contains(": "))
  }

  listed = expected_groups(sockets)
  if listed.size >= 2 {
    text.add("The boards form separate stacks: {listed.join("; ")}\n\n")
    count += 1
  }

  text.add(match count {
    0 => "No problems found.\n"
    1 => "1 problem found.\n"
    else => "{count} problems found.\n"
  })

  Report { text, is_clean: count == 0 }
}

test "separate groups are reported just when there are some, in any order of the pictures" (
  first: Plug,
  others: List<Plug>,
  seed: u32,
) {
  var rng = random.new(seed), sockets = List<Socket>()
  for plug in [first] + others.first_items(9) {
    sockets.push(plug.socket)
    sockets.push(Socket { ..plug.socket, board: plug.other_board, is_small: rng.below(2) == 0 })
  }

  sockets = firsts(sockets, it => 10 * it.board + it.connector)
  for _ in 0..4 {
    expect check(sockets) == expected_report(sockets)
    rng.shuffle(edit sockets)
  }
}
