// Signing in, and what keeps a connection open or ends it.
import server/scenarios { checkpoint, close, send_sigterm, start, wait, write_bytes }
import ../main { carry_out, send, sign_in, token, with_server }

with scenarios

test "a stranger is turned away, and none of their lines is run" {
  with_server(() => {
    for at, first_line in ["RULES", "HELLO", "HELLO ", "HELLO ann", "HELLO {token("eve")}"] {
      reply = write_bytes("stranger-{at}", "{first_line}\nRULE cheat ?anything\n", 1s)
      expect reply.bytes().starts_with("REFUSED stranger ")
        and reply.bytes().count(byte => byte == '\n') == 1
      expect reply.is_closed()
    }

    expect send("ann", "RULES") == "OK"
  })
}

test "HELLO has one space before the token and none after, and comes only once" {
  with_server(() => {
    for at, line in ["HELLO  {token("ann")}", "HELLO {token("ann")} "] {
      reply = write_bytes("stranger-{at}", "{line}\n", 1s)
      expect reply.bytes() == "REFUSED stranger that isn't a member's token\n" and reply.is_closed()
    }

    expect send("ann", "HELLO {token("bo")}")
      == "REFUSED syntax there's no such command, at column 1"
    expect send("ann", "RULES") == "OK"
  })
}

test "a member who has left is a stranger, and their step stays until it's retracted" {
  with_server(() => {
    carry_out(["RULE pick is(b)", "PROVE late is(?x)"])
    expect send("bo", "JOIN late").ends_with("\nOK")
    expect send("bo", "APPLY root pick").ends_with("\nOK 1")

    send_sigterm()
    start(["MEMBERS=ann:{token("ann")}"])
    for member in ["ann", "bo"] { close(member) }
    expect send("bo", "HELLO {token("bo")}") == "REFUSED stranger that isn't a member's token"
    sign_in("ann")
    expect send("ann", "JOIN late")
      == "BOARD late 1\nSTEP 1 bo root pick\nSET ?x b\nFINISHED is(b)\nOK"
    expect send("ann", "RETRACT 1")
      == "UPDATE 2 ann\nUNSTEP 1\nUNSET ?x\nGOAL root is(?x)\nOPEN 1\nOK"
  })
}

test "the server doesn't start with a member whose name isn't one word" {
  scenarios.run(main.main, autostart: false, () => {
    since = checkpoint()
    start(["--listen", "127.0.0.1:8090", "MEMBERS=ann lee:{token("ann")}"])
    expect since.exit_codes() == [2]
  })
}

test "a member may be silent for hours" {
  with_server(() => {
    wait(3h, jumps: 3)
    expect send("ann", "RULES") == "OK"
  })
}

test "a client that's too slow over a line is told why its connection closes" {
  with_server(() => {
    // Ann has signed in, and the newcomer hasn't.
    (connection, start_of_line) = each(("ann", "RULE zero"), ("new", "HELLO"), ("new", ""))
    expect write_bytes(connection, start_of_line, 1s).bytes().is_empty()
    wait(2m)
    reply = write_bytes(connection, "", 1s)
    expect reply.bytes() == "BYE the server stopped waiting for a whole line\n"
      and reply.is_closed()
  })
}

test "a typing mistake leaves the connection open, and a line that's too long closes it" {
  with_server(() => {
    expect send("ann", "RULE zero") == "REFUSED syntax expected a name, at column 10"
    expect write_bytes("ann", [0xff, '\n'], 1s).bytes()
      == "REFUSED syntax a request has to be UTF-8\n"
    expect send("ann", "RULES") == "OK"
    expect send("ann", "x".repeat(5_000)) == "BYE a line has at most 4096 bytes"
  })
}

test "a shutdown doesn't wait for an idle client" {
  with_server(() => {
    expect send("ann", "RULES") == "OK"
    since = checkpoint()
    send_sigterm()
    expect since.exit_codes() == [0]
    expect checkpoint().at - since.at < 1000
  })
}
