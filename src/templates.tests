import ./samples { clock }

fn sample_facts() -> Facts {
  Facts {
    original: "IMG_0042",
    camera: "R5",
    time: clock("14:05:09.070"),
    counts: [
      Count { number: 7, highest: 1200 },
      Count { number: 5, highest: 90 },
      Count { number: 3, highest: 9 },
    ],
  }
}

fn rendered(pattern: Str, facts: Facts = sample_facts(), client: Str = "Lee") -> Text {
  parse(pattern).render(Map.of_pairs([(Text("client"), Text(client))]), facts)
}

expect rendered(`{date}_{time}_{client}_{counter}`) == "20270612_140509_Lee_0007"
expect rendered(`{date:YYYY-MM-DD hh_mm_ss_SSS} {date:YY}`) == "2027-06-12 14_05_09_070 27"
expect rendered(`{camera}{camera_counter:1}-{day_counter:3}-{original}`) == "R53-005-IMG_0042"
expect rendered(`{counter:2} {day_counter:1}`) == "0007 05"
expect parse(`{a}_{b|camera|c|'d'}`).fields() == ["a", "b", "c"]

test "the first source with a value is used" {
  expect rendered(`{client|'x'} {venue|client|'x'} {venue|'x'} {venue|''}`) == "Lee Lee x"

  unknown = Facts { ..sample_facts(), camera: none, time: none, original: " " }
  expect rendered(`{date|'undated'}_{camera|original|client}`, unknown) == "undated_Lee"
  expect rendered(`{venue|date}`, unknown) fails NoValue { placeholder: "venue|date" }
}

test "a value can't lead out of the folder, hide a file or add an extension" {
  expect rendered(`{client}`, client: " ../Zoë & Al: 1.jpg\n") == "___Zoë & Al_ 1_jpg"
}

test "a bad pattern is refused, with the part at fault" {
  expect parse(`a{date`) fails :unmatched_brace(`{date`)
  expect parse(`a}b`) fails :unmatched_brace(`a}b`)
  expect parse(`{{date}}`) fails :unmatched_brace(`{{date`)
  expect parse(`{counter}.jpg`) fails :unsafe_text(".jpg")
  expect parse(`{a|'b/c'}`) fails :unsafe_text("b/c")
  expect parse(
    each(`{}`, `{a|}`, `{Client}`, `{client:3}`, `{camera:3}`, `{'}`)
  ) fails :bad_placeholder(_)
  expect parse(each(`{date:}`, `{date:yyyy}`, `{time:hh:mm}`, `{date:é}`)) fails :bad_time_format(_)
  expect parse(each(`{counter:}`, `{counter:0}`, `{counter:10}`, `{counter:x}`)) fails :bad_width(_)
}

test "no pattern or value gives an unsafe base name" (before: Text, inside: Text, client: Text) {
  pattern = before + each(`{client|''}`, "\{{inside}}", "\{'{inside}'}", "\{date:{inside}}")
  base = rendered(pattern, client: client) catch _ { return }
  expect not base.bytes.any(byte => byte < 0x20 or byte == 0x7f or `/\:*?"<>|.`.has(byte))
}
