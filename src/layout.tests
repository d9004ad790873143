test "a layout lists each partition's leader first" {
  expect parse("# two topics\norders: a b\n\n  audit :\tc a  # rarely read\r\n") == Layout {
    brokers: ["a", "b", "c"],
    partitions: [
      Partition { name: "orders", replicas: [0, 1], first_leader: 0 },
      Partition { name: "audit", replicas: [2, 0], first_leader: 2 },
    ],
  }
}

test "a mistake is reported with its line" {
  expect parse(each("x:", ": a", "x y: a", "x: a, b")) fails InvalidLayout {
    line_number: 1,
    mistake: :bad_line,
  }

  expect parse(each("x a b", "x:a b", "x :a", "x # y: a")) fails InvalidLayout {
    line_number: 1,
    mistake: :no_colon,
  }

  expect parse(each("x:: a", "x: a:", "x: a: b", "x: : a")) fails InvalidLayout {
    line_number: 1,
    mistake: :stray_colon,
  }

  expect parse("x: a\n\nx: b") fails InvalidLayout { line_number: 3, mistake: :same_partition }
  expect parse("x: a b a") fails InvalidLayout { line_number: 1, mistake: :same_broker }
  expect parse("x: a\u{1b}[2J") fails InvalidLayout { line_number: 1, mistake: :unprintable }
}

// A slow model of one line, a character at a time: its partition and then its brokers, or none if
// it's refused. It only knows the characters that the test below uses.
fn names_in(line: Str) -> List<Text>? {
  starts = List.filled_by(line.size, at => at).filter(at => at == 0 or line[at - 1] is ' ' | '\t')
  content = line[..starts.first_where(at => line[at] == '#') else line.size]
  if content.has('#') { return none }
  if content.bytes.all(c => c is ' ' | '\t') { return some([]) }
  if content.contains("\u{a0}") { return none }
  end = try List
    .filled_by(content.size - 1, at => at)
    .first_where(at => content[at] == ':' and content[at + 1] is ' ' | '\t')
  name = content[..end].trim()
  brokers = content[end + 1..].replace("\t", " ")
    .split(' ')
    .map(word => "{word}")
    .filter(word => word != "")
  if name == "" or name.has(' ') or name.has('\t') or name.ends_with(":") { return none }
  if brokers.is_empty() or brokers.any(broker => broker.ends_with(":")) { return none }
  if Set.of(brokers).size < brokers.size { return none }
  ["{name}"] + brokers
}

fn names_read_from(text: Str) -> List<Text>? {
  layout = parse(text) catch _ { return none }
  layout.partitions.map(partition => partition.name) + layout.brokers
}

test "every short line is read or refused as the rules say" {
  var lines: List<Text> = [""]
  for _ in 0..6 {
    lines =
      lines.flat_map(line => ["a", "b", ":", " ", "\t", "#", "\u{a0}"].map(next => line + next))
    for line in lines {
      expect (line, names_read_from(line)) == (line, names_in(line))
    }
  }
}

table Name | written: Str {
  plain    | "a"
  numbered | "a:0"
  sibling  | "a:1"
  address  | "[::1]:9092"
  leading  | ":a"
  accented | "é"
}

table Gap | written: Str {
  space   | " "
  tab     | "\t"
  wide    | " \t "
}

table Ending | written: Str {
  lf         | "\n"
  cr_lf      | " \r\n"
  comment    | "\t#\u{a0}b#1: c:\n"
  spaced     | "\n \t\n# d: e\n"
}

data Line {
  name: Name,
  before_colon: Gap?,
  leader: (Gap, Name),
  others: List<(Gap, Name)>,
  ending: Ending,
}

test "a layout is read back with just the names that were written" (lines: List<Line>) {
  var text = "", names = Set<Name>(), brokers = List<Text>(), partitions = List<Partition>()
  for line in lines {
    if names.has(line.name) { continue }
    names.add(line.name)
    text.add("{line.name.written}{line.before_colon?.written else ""}:")

    var replicas = List<BrokerId>()
    for (gap, broker) in [line.leader] + line.others {
      brokers.push_unique(broker.written)
      id = brokers.find(broker.written) else panic("it was just added")
      if not replicas.has(id) { text.add(gap.written + broker.written) }
      replicas.push_unique(id)
    }

    text.add(line.ending.written)
    partitions.push(Partition { name: line.name.written, replicas, first_leader: replicas[0] })
  }

  expect parse(text) == Layout { brokers, partitions }
}

// Unicode's White_Space property without the space, the tab, LF and CR, and then four invisible
// ones.
table is_refused_space(code: u32) -> Bool {
  0x0b or 0x0c or 0x85 or 0xa0 or 0x1680 or 0x2000..=0x200a => true
  0x2028 or 0x2029 or 0x202f or 0x205f or 0x3000 => true
  0xad or 0x200b or 0x2060 or 0xfeff => true
  else                               => false
}

test "other white space is refused wherever it is, except in a comment" {
  for code in u32(0)..=0xffff {
    if not is_refused_space(code) { continue }
    c = Char.of(code) else panic("it's a character")
    for line in ["{c}x: a", "x{c}: a", "x:{c}a", "x: a{c}b", "x: a {c} ", "{c} ", " {c}# note"] {
      expect parse("w: a\n{line}\n") fails InvalidLayout { line_number: 2, mistake: :odd_space }
    }

    expect parse("x: a # b{c}c\n#{c}\n") == parse("x: a")
  }
}

test "a CR is refused wherever it is, except before an LF" {
  line = each("\rx: a", "x\r: a", "x:\ra", "x: a\rb", "x: a \r ", "\r ", " \r# note", "x: a # b\rc")
  expect parse("w: a\r\n{line}\n") fails InvalidLayout { line_number: 2, mistake: :lone_cr }
}

test "any other character that can be printed may be inside a name" {
  for code in u32(0x21)..=0xffff {
    c = Char.of(code) else continue
    if is_refused_space(code) or c.is_unsafe_to_print() or c is ',' | '#' { continue }
    expect names_read_from("x{c}y: a{c}b") == some(["x{c}y", "a{c}b"])
  }
}

test "joiners may be inside a name" {
  name = each("a\u{200c}b", "a\u{200d}b")
  expect names_read_from("{name}: {name}") == some([name, name])
}

test "the fair share is rounded up" {
  expect parse("x: a b\ny: a b").fair_share() == 1
  expect parse("x: a b\ny: a b\nz: a b").fair_share() == 2
}

type Few = u32 where 1 <= it <= 20

test "restarts leave the data even" (brokers: Few, partitions: u8, wanted: Few, seed: Int) {
  copies = min(wanted, brokers)
  layout = after_restarts(brokers, partitions, copies, seed)
  expect layout.partitions.size == partitions
  expect layout.partitions.all(partition => Set.of(partition.replicas).size == copies)

  counts = layout.copy_counts()
  expect counts.all(one => counts.all(other => one - other <= 1))
}

test "the first broker back leads all that it holds" {
  layout = after_restarts(3, 30, 3, each(0..5))
  expect layout.tally(layout.first_leaders()).sorted() == [0, 0, 30]
}
