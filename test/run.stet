// Has 50 full picnics play against the built server at once, with everyone's things piled on
// their friends'. PROGRAM is the server's path, and PORT is a free port.
import exec
import net
import settings
import tasks

const picnics = 50
const friends = 6

const hamper: List<Text> = [
  "blanket", "plate", "knife", "cake", "candles", "flask", "cup", "chess", "kite",
]

type Player { socket: net.Conn, unread: Text = "" }

fn Player.send(self, line: Str) { @socket.add("{line}\n".bytes) }

fn Player.read_line(edit self) -> Text {
  loop {
    if @unread.find('\n') is some(end) {
      line = copy @unread[..end]
      @unread = copy @unread[end + 1..]
      return line
    }

    @unread.add((@socket.next() else panic("the server hung up")).utf8_lossy())
  }
}

// What a player tries, in order, on their nth turn: lay everything out, and then pack it, which
// half of them do with one command.
fn attempts(turn: Size, seat: Size) -> List<Text> {
  kind = hamper.get(turn) else {
    return if seat % 2 == 0 { ["plan\npack up", "relax 3"] } else { ["plan\npack", "relax 3"] }
  }

  ["lay {kind} on p{(seat + turn) % friends}", "lay {kind}", "relax"]
}

// Plays one game, and returns the results as this player was told them.
fn play(port: net.Port, picnic: Int, seat: Size) -> Text {
  var player = Player { socket: net.connect("127.0.0.1", port) }
  var turns = 0, untried = List<Text>(), results = ""
  player.send("join picnic-{picnic} p{seat}")
  loop {
    line = player.read_line()
    if line.starts_with("For another picnic") { return results }
    if results != "" or line.ends_with("The storm breaks!") { results += "{line}\n" }
    if line.starts_with("Welcome") and line.count(",") == friends { player.send("start") }

    // Some cut each relax short. If they're too late, there's no move to try again.
    if seat % 3 == 0 and line.contains("p{seat} relaxes") { player.send("get up") }
    if line.contains("no relax to cut short") { continue }
    if line.contains("Your turn") {
      untried = attempts(turns, seat)
      turns += 1
    }

    if line.contains("Your turn") or line.starts_with("Sorry.") { player.send(untried.remove(0)) }
  }
}

fn main() {
  program = Env.get("PROGRAM") else panic("PROGRAM isn't set")
  port = settings.port("PORT") else panic("PORT isn't set")
  command = exec.any_program(program, ["--listen", "127.0.0.1:{port}"])
  :started(server) = exec.start(command, exec.Start { output: :pipe, error: :inherit })
    else panic("the server didn't start")
  if Exec.stream(server, :output)?.next() is none { panic("the server didn't start") }

  results = tasks.map_index(picnics * friends, i => play(port, i / friends, i % friends))
  for i, told in results {
    if told != results[i - i % friends] { panic("friends were told different results") }
    if told.count(". p") != friends { panic("a score is missing from {told}") }
  }

  // All but certain, with 36 possible storms.
  if Set.of(results.map(told => Text(told.first_bytes(5)))).size == 1 {
    panic("the weather never varies")
  }

  if exec.stop(server, :term, 10s) is not :exited(0) { panic("the server didn't stop cleanly") }
}
