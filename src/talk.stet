// Handles one connection. It signs the member in, and then passes each line to their session.
import net
import server/auth_throttle
import server/config
import server/listener { Connection }
import server/saved_state
import ./session { Session }
import ./syntax { max_line_size }

pub const options: listener.Options = listener.Options {
  request_read_timeout: 60s,
  shutdown_timeout: 4s,
}

pub fn handle_connection(edit connection: Connection, members: config.Tokens) {
  // Only a Session reaches the group's data, and there's none until a member's token is accepted.
  claim never uses saved_state.Store except [Session.respond, Session.take_news, Session.watch]
  claim before Session.new(name) {
    any auth_throttle.verify_token_text(_, _, tokens) returned outcome {
      identical(tokens, members) and outcome == :valid(name)
    }
  }

  member = sign_in(edit connection, members) else return
  connection.send("OK {member}\n")

  // A member may think for hours. TCP keepalive drops one whose machine has gone.
  connection.idle_timeout = forever
  var session = Session(member)
  loop {
    connection.send(session.take_news())
    news = session.watch() catch e {
      Log.line("can't watch a proof: {e}")
      fail listener.EndReason.aborted
    }

    connection.mark_idle()  // A shutdown doesn't wait for a connection that is between requests.
    line = connection.read_line_or(max_line_size, news.key, () => news.is_due()) else continue

    // The news goes first, so a member has seen every step that their reply speaks of.
    reply = session.respond(line)
    connection.send(session.take_news() + reply)
  }
}

// Returns the member's name. Anyone else gets one refusal, and none of their later lines is read.
fn sign_in(edit connection: Connection, members: config.Tokens) -> Text? {
  connection.mark_idle()
  line = connection.read_line(max_line_size)
  token = line.utf8()?.strip_prefix("HELLO ") else {
    connection.send("REFUSED stranger begin with HELLO and your token\n")
    return none
  }

  match auth_throttle.verify_token_text(connection.socket, token, members) {
    :valid(name) => return name
    :invalid => connection.send("REFUSED stranger that isn't a member's token\n")
    :try_later => connection.send("REFUSED later too many wrong tokens came from your address\n")
  }

  none
}

// The listener calls this whenever a connection ends, unless handle_connection returned normally.
pub fn send_goodbye(socket: net.Conn, reason: listener.EndReason) {
  // A client is told why, unless they've gone or may be partway through receiving a reply.
  claim reason is :closed | :aborted | :stopped(_) or Net.write called

  match reason {
    :full => _ = Net.write(socket, "BYE the server is full\n")
    :too_long => _ = Net.write(socket, "BYE a line has at most {max_line_size} bytes\n")
    :draining => _ = Net.write(socket, "BYE the server is stopping\n")
    :idle => _ = Net.write(socket, "BYE the server stopped waiting for a whole line\n")
    :stopped(_) | :closed | :aborted => {}
  }
}
