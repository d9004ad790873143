// Which brokers hold a copy of each partition, and which of them leads it when a run begins.
part proofs/layout

import random

// Positions in a Layout's lists.
pub type BrokerId = Size
pub type PartitionId = Size

pub data Partition { name: Text, replicas: List<BrokerId>, first_leader: BrokerId }
  where replicas.has(first_leader)
    and every i, id in replicas { not replicas[..i].has(id) }  // Nobody counts twice in a majority.

pub data Layout { brokers: List<Text>, partitions: List<Partition> }

pub table Mistake | message: Str {
  bad_line        | "expected a partition and its brokers, as in `orders: a b c`"
  no_colon        | "expected a colon and then a space after the partition's name"
  stray_colon     | "a name can't end with a colon"
  stray_hash      | "a # can only begin a comment, after a space or a tab"
  odd_space       | "white space can only be ordinary spaces and tabs"
  lone_cr         | "a CR has to be followed by an LF"
  unprintable     | "a name has a control character in it"
  same_partition  | "this partition is already listed"
  same_broker     | "a broker can hold only one copy of a partition"
}

pub data InvalidLayout { line_number: Int, mistake: Mistake }

// The lines that have more than a comment, without their comments.
pub spec fn entries(lines: [Str]) -> [List<u8>] {
  lines
    .map(line => line.bytes.cut('#').0)
    .filter(content => not utf8_chars(content).all(code => is_blank_char(code)))
}

pub spec fn are_written_as(partitions: [Partition], lines: [List<u8>], brokers: [Text]) -> Bool {
  partitions.size == lines.size
    and every i, partition in partitions { partition.is_written_as(lines[i].word_list(), brokers) }
}

// The words are just the partition's name, a colon, and its brokers' names with the leader first.
spec fn Partition.is_written_as(self, words: [List<u8>], brokers: [Text]) -> Bool {
  start = words.size - @replicas.size
  is_name(@name)
    and ((start == 1 and words[0] == @name.bytes + [':'])
      or (start == 2 and words[0] == @name.bytes and words[1] == [':']))
    and @first_leader == @replicas[0]
    and every i, id in @replicas {
      id < brokers.size and is_name(brokers[id]) and words[start + i] == brokers[id].bytes
    }
}

spec fn is_name(name: Str) -> Bool { name.size > 0 and name[name.size - 1] != ':' }

spec fn has_no_lone_cr(text: [u8]) -> Bool {
  every at, c in text {
    if c == '\r' { text.get(at + 1) == '\n' }
  }
}

spec fn keeps_words_whole(line: [u8]) -> Bool {
  line.cut('#').0.word_list().is_prefix_of(line.word_list())
}

// Reads lines such as `orders: a b c`, where the first broker leads. A word that begins with #
// begins a comment. `lines` drops a byte-order mark at the start.
pub fn parse(text: Str) -> Layout {
  claim if succeeds {
    are_written_as(result.partitions, entries(text.lines()), result.brokers)
  }

  // No comment hides another line, since each CR is part of a line's ending.
  claim if succeeds { has_no_lone_cr(text.bytes) }

  // Nor does one hide part of a name: the words before it are whole words of the line.
  claim if succeeds {
    every line in text.lines() { keeps_words_whole(line.bytes) }
  }

  // No broker is made up, or listed twice.
  claim if succeeds {
    every id, name in result.brokers {
      not result.brokers[..id].has(name)
        and any partition in result.partitions { partition.replicas.has(id) }
    }
  }

  var ids = Map<Text, BrokerId>(), names = Set<Text>(), partitions = List<Partition>()
  for index, line in text.lines() {
    invariant is_numbered(ids)
    invariant are_written_as(partitions, entries(text.lines()[..index]), ids.keys())
    invariant every id in 0..ids.size {
      any partition in partitions { partition.replicas.has(id) }
    }

    invariant every earlier in text.lines()[..index] {
      not earlier.has('\r') and keeps_words_whole(earlier.bytes)
    }

    {
      content = without_comment(line)
      prove entries(text.lines()[..index + 1])
        == entries(text.lines()[..index]) + if content.is_blank() { [] } else { [content.bytes] }

      if content.is_blank() { continue }
      partition = parse_partition(content, edit ids)
      if names.has(partition.name) { fail Mistake.same_partition }
      names.add(partition.name)
      partitions.push(partition)
    } catch mistake {
      fail InvalidLayout { line_number: index + 1, mistake }
    }
  }

  proof lines_show_lone_crs(text.bytes)
  Layout { brokers: ids.keys(), partitions }
}

// Refuses a line in which a person might see other words than the program does.
fn without_comment(line: Str) -> Str {
  claim if succeeds {
    result.bytes == line.bytes.cut('#').0 and not line.has('\r') and keeps_words_whole(line.bytes)
  }

  // It may have been meant to end the line, and then a comment would swallow the next.
  if line.has('\r') { fail Mistake.lone_cr }

  // This can't wait for `parse_partition`, since a line that has nothing else counts as blank.
  (content, comment) = line.cut('#')
  if content.chars.any(is_odd_space) { fail Mistake.odd_space }

  if comment is not none {
    if content.bytes.last() is some(last) and last is not ' ' | '\t' { fail Mistake.stray_hash }
    proof cut_keeps_words(line.bytes, content.size)
  }

  content
}

// These look like a space, or like nothing, so a reader couldn't tell where a name ends. The
// joiners U+200C and U+200D aren't among them, since Persian and Indic names need those.
fn is_odd_space(c: Char) -> Bool {
  c is '\u{ad}' | '\u{200b}' | '\u{2060}' | '\u{feff}' or (c.is_space() and c is not ' ' | '\t')
}

spec fn is_numbered(ids: Map<Text, BrokerId>) -> Bool {
  every id, name in ids.keys() { ids.get(name) == some(id) }
}

// Adds the brokers that it hasn't met before to `ids`.
fn parse_partition(line: Str, edit ids: Map<Text, BrokerId>) -> Partition {
  proved require is_numbered(ids)
  claim is_numbered(ids) and (old ids).keys().is_prefix_of(ids.keys())
  claim if succeeds { result.is_written_as(line.bytes.word_list(), ids.keys()) }
  claim if succeeds {
    every id in (old ids).size..ids.size { result.replicas.has(id) }
  }

  if line.chars.any(c => c != '\t' and c.is_unsafe_to_print()) { fail Mistake.unprintable }

  // Otherwise `a, b` would quietly name a broker "a,".
  if line.has(',') { fail Mistake.bad_line }

  // A colon inside a word is part of a name, as in `orders:0: h1:9092`.
  words = line.words().list()
  colon_at = words.find_where(word => word.ends_with(":")) else fail Mistake.no_colon
  name = match words[..colon_at + 1] {
    [word] if word != ":" => word.trim_suffix(":")
    [word, ":"] => word
    else => fail Mistake.bad_line
  }

  holders = words[colon_at + 1..]
  if name.ends_with(":") or holders.any(word => word.ends_with(":")) { fail Mistake.stray_colon }

  var replicas = List<BrokerId>()
  for done, word in holders {
    invariant is_numbered(ids) and (old ids).keys().is_prefix_of(ids.keys())
    invariant replicas.size == done
    invariant every i, id in replicas { id < ids.size and ids.keys()[id] == holders[i] }

    next_id = ids.size
    broker: BrokerId = ids.get_or_insert(word, next_id)
    if replicas.has(broker) { fail Mistake.same_broker }
    replicas.push(broker)
  }

  first_leader = replicas.first() else fail Mistake.bad_line
  Partition { name, replicas, first_leader }
}

// A cluster whose copies are spread evenly around a ring of brokers. They have all restarted, and
// each partition went to whichever of its replicas was back first.
pub fn after_restarts(brokers: u32, partitions: u32, copies: u32, seed: Int) -> Layout {
  require 1 <= copies <= brokers

  var rng = random.new(seed), back_at = List.filled_by(brokers, broker => broker)
  rng.shuffle(edit back_at)

  Layout {
    brokers: List.filled_by(brokers, broker => "b{broker}"),
    partitions: List.filled_by(partitions, partition => {
      start = Int(i128(partition) * brokers / partitions)
      replicas = List.filled_by(copies, offset => BrokerId((start + offset) % brokers))
      first_leader = replicas.min_by(broker => back_at[broker]) else panic("there's a copy")
      Partition { name: "p{partition}", replicas, first_leader }
    }),
  }
}

// The lowest limit that leaves room for every partition's leader.
pub fn Layout.fair_share(self) -> Size {
  require @brokers.size > 0
  claim (result - 1) * @brokers.size < @partitions.size <= result * @brokers.size

  @partitions.size.ceil_div(@brokers.size)
}

pub fn Layout.first_leaders(self) -> List<BrokerId> {
  @partitions.map(partition => partition.first_leader)
}

pub fn Layout.copy_counts(self) -> List<Int> {
  @tally(@partitions.flat_map(partition => partition.replicas))
}

// How many times each broker is in `brokers`.
pub fn Layout.tally(self, brokers: [BrokerId]) -> List<Int> {
  claim every broker, count in result { count == brokers.count_of(broker) }

  var counts = List.filled(@brokers.size, 0)
  for broker in brokers { counts[broker] += 1 }
  counts
}
