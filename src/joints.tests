test "the example at the top of joints.stet is laid out as it shows" {
  lines: List<List<Phrase>> = [[["kyun", "kar"], ["kaise"]], [["kyun"], ["kyon"]]]
  written = Written.new(lines)
  layout = Layout.new(lines, written)

  var ways = Set<Text>()
  for to, joint in layout.joints {
    for way in joint.ways { ways.add("{way.from} {way.letters.utf8_lossy()} {to}") }
  }

  expect ways.keys() == ["0 kyun 1", "0 kyon 1", "1 kar 2", "3 kaise 4", "5 kyun 6", "7 kyon 8"]
  expect layout.ends == [2, 4, 6, 8] and layout.longest_path() == "kyunkar".size
}
