import codec

const command = Launch {
  words: ["align", "-x"],
  folder: "/work",
  variables: [("A", "b")],
  umask: 0o022,
}

const command_hex = "84bf06694bb36c3df612616241414162452f776f726b6245616c69676e422d78"

test "each request has the bytes that earlier releases send and expect" {
  cases: List<(Request, Text)> = [
    (:submit(1024, command, none), "c2cef5190004{command_hex}"),
    (:submit(1024, command, 90m), "c36e12190004{command_hex}1c0076dd4101"),
    (:list(true), "c17a5401"),
    (:why(3), "c1cd1603"),
    (:cancel(3), "c1759a03"),
    (:extend(3, 30m), "c234d3031b00d2496b"),
  ]
  for (request, hex) in cases {
    expect codec.hex(encode_request(request)) == hex
    expect decode_request(encode_request(request)) == request
  }
}
