const printer = Query { id: 7, name: "printer.office" }

test "a query is read with any line ending, and in any case" {
  expect parse_query(each("ask 7 printer.office", "ask 7 printer.office\n")) == printer
  expect parse_query("ask 7 Printer.OFFICE\r\n") == printer
}

test "anything else isn't a query" {
  datagram = each(
    "",
    "ask",
    "ask 7",
    "ask 7 ",
    "ask -7 printer",
    "ask 18446744073709551616 printer",
    "ask 7 printer office",
    "ask 7 printer\n\n",
    "ask 7 printer\r",
    "ask 7 printer \n",
    "ask 7 büro",
    "unavailable 7 printer",
  )
  expect parse_query(datagram) is none
}

test "each kind of reply is written as README.md shows it" {
  expect Reply { query: printer, outcome: :fresh(:known("10.0.0.7 631"), 59) }.line()
    == "fresh 7 printer.office 59 is 10.0.0.7 631\n"
  expect Reply { query: printer, outcome: :fresh(:unknown, 0) }.line()
    == "fresh 7 printer.office 0 unknown\n"
  expect Reply { query: printer, outcome: :stale(:known("unknown")) }.line()
    == "stale 7 printer.office is unknown\n"
  expect Reply { query: printer, outcome: :unavailable }.line() == "unavailable 7 printer.office\n"
}

test "anything else can't be read as a reply" {
  datagram = each(
    "ask 7 printer",
    "fresh 7 printer 60",
    "fresh 7 printer 60 is ",
    "fresh 7 printer 60 10.0.0.7",
    "fresh 7 printer -1 unknown",
    "fresh 7 printer 31536001 unknown",
    "fresh 7 printer 60 is a\nb",
    "fresh 7 printer\n60 unknown",
    "stale 7 printer",
    "stale 7 printer\runknown",
    "unavailable 7 printer\n\n",
    "unavailable 7 printer today",
  )
  expect parse_reply(datagram) is none
}

test "a reply's query is read whatever follows it, and in any case" {
  verb = each("fresh", "stale", "unavailable")
  rest = each("", "\n", "\r\n", "\n\n", " ", " sixty", "\nunknown")
  expect parse_replied_query("{verb} 7 Printer.OFFICE{rest}") == printer
}

test "anything else isn't a reply to any query" {
  datagram = each(
    "",
    "hello",
    "fresh 7",
    "fresh 7 ",
    "fresh seven printer",
    "fresh  7 printer",
    "fresh 7 printerü 60 unknown",
    "freshest 7 printer",
    "ask 7 printer",
  )
  expect parse_replied_query(datagram) is none
}

test "a command is read with any line ending, and in any case" {
  ending = each("", "\n", "\r\n")
  expect parse_command("status 18446744073709551615{ending}") == :status(u64.max_value())
  expect parse_command("show 7 Printer.OFFICE{ending}") == :show(printer)
  expect parse_command("drop 7 Printer.OFFICE{ending}") == :drop(printer)
  expect parse_command("renew 7 Printer.OFFICE{ending}") == :renew(printer)
}

test "anything else isn't a command" {
  datagram = each(
    "",
    "status",
    "status ",
    "status -7",
    "status 7 ",
    "status 7 printer",
    "status 7\n\n",
    "status 18446744073709551616",
    "STATUS 7",
    "show 7",
    "show 7 printer office",
    "show 7 büro",
    "drop 7",
    "drop 7 printer office",
    "renew 7",
    "renew 7 printer office",
    "ask 7 printer",
  )
  expect parse_command(datagram) is none
}

test "a report isn't taken for a command or a query" (report: Report) {
  expect parse_command(report.line()) is none and parse_query(report.line()) is none
}

test "what's written reads back the same" (reply: Reply) {
  expect parse_query(reply.query.line()) == reply.query
  expect parse_reply(reply.line()) == reply
  expect parse_replied_query(reply.line()) == reply.query
}

test "the largest reply fits in a datagram, and no part of it can be larger" {
  name = "n".repeat(253)
  value = "v".repeat(512)
  line = "fresh 18446744073709551615 {name} 31536000 is {value}\n"
  expect parse_reply(line)?.line() == line and line.size <= max_datagram_size
  expect parse_query("ask 1 {name}n") is none
  expect parse_reply("stale 1 {name} is {value}v") is none
}
