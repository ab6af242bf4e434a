fn unique_names(wanted: Str, reserved: [Text] = []) -> Text {
  given = make_unique(wanted.words().map(word => Text(word)), Set.of(reserved), Series())
  given.map(name => name.text).join(" ")
}

expect unique_names("a b c") == "a b c"
expect unique_names("a A b a") == "a A-2 b a-3"
expect unique_names("a-2 a a a-3") == "a-2 a a-3 a-3-2"
expect unique_names("A b", ["a", "a-2"]) == "A-3 b"
expect unique_names("Con COM1 cone", device_names) == "Con-2 COM1-2 cone"

test "many pictures may want one name" {
  expect make_unique(List.filled(30_000, Text("same")), Set(), Series()).last()?.text
    == "same-30000"
}

// As Microsoft's "Naming Files, Paths, and Namespaces" and its page on CreateFile list them.
test "no picture gets the name of one of Windows's devices" {
  port = each("COM", "LPT") + each("1", "2", "3", "4", "5", "6", "7", "8", "9", "¹", "²", "³")
  for name in [port, "CON", "PRN", "AUX", "NUL", "CONIN$", "CONOUT$"] {
    expect unique_names(name, device_names) == "{name}-2"
  }
}
