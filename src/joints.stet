// Lays out the user's list so that each mix of a phrase is a path, and none has to be written out.
// The lines "kyun kar = kaise" and "kyun = kyon" have nine joints, with these ways between them:
//
//     line 0:  (0) -- kyun, kyon -- (1) -- kar -- (2)     (3) -- kaise -- (4)
//     line 1:  (5) -- kyun -- (6)                         (7) -- kyon -- (8)
import graph { UnionFind }

// The keys of some words.
pub type Phrase = List<Text>

// A place between two words of a phrase on this line, or at one of its ends. `ways` lead to it, so
// the phrase's start has none. `longest` is the most bytes on any path from that start.
pub data Joint { line: Size, ways: List<Way>, longest: Size }

// A way to write the words that come after the joint at `from`.
pub data Way { from: Size, letters: [u8] }

// `ends` has the position of each phrase's last joint.
pub data Layout { joints: List<Joint>, ends: List<Size> }

// Whether no way makes a path longer than its joint's `longest`.
pub spec fn are_measured(joints: [Joint]) -> Bool {
  every joint in joints {
    every way in joint.ways {
      way.from < joints.size and joints[way.from].longest + way.letters.size <= joint.longest
    }
  }
}

pub fn Layout.new(lines: [List<Phrase>], written: Written) -> Layout {
  claim are_measured(result.joints)

  var joints = List<Joint>(), ends = List<Size>()
  for line, phrases in lines {
    for phrase in phrases {
      origin = joints.size
      for end in 0..=phrase.size {
        ways = written.ways_to(end, phrase, origin)
        longest = ways.map(way => joints[way.from].longest + way.letters.size).max() else 0
        joints.push(Joint { line, ways, longest })
      }

      ends.push(joints.size - 1)
    }
  }

  Layout { joints, ends }
}

pub fn Layout.longest_path(self) -> Size { @joints.map(joint => joint.longest).max() else 0 }

// The variants that may go in the place of a phrase's words. They're the list's spellings as it
// writes them, without their spaces, and grouped where two lines write the same one.
pub type Written { group_by_spelling: Map<Text, Size>, spellings_by_group: List<List<Text>> }

pub fn Written.new(lines: [List<Phrase>]) -> Written {
  var group_by_spelling = Map<Text, Size>(), groups = UnionFind.new()
  for line, phrases in lines {
    for phrase in phrases {
      _ = groups.union(group_by_spelling.get_or_insert(phrase.join(""), line), line)
    }
  }

  var spellings_by_group = List.filled(lines.size, List<Text>())
  for spelling, edit group in group_by_spelling {
    group = groups.find(group)
    spellings_by_group[group].push(spelling)
  }

  Written { group_by_spelling, spellings_by_group }
}

// The ways to write the words of `phrase` just before `end`. Its first joint is at `origin`.
fn Written.ways_to(self, end: Size, phrase: [Text], origin: Size) -> List<Way> {
  var ways = List<Way>()
  for start in 0..end {
    from = origin + start
    if start == end - 1 { ways.push(Way { from, letters: phrase[start].bytes }) }

    // The whole phrase's variants have their own joints.
    if end - start == phrase.size { continue }
    group = @group_by_spelling.get(phrase[start..end].join("")) else continue
    for spelling in @spellings_by_group[group] { ways.push(Way { from, letters: spelling.bytes }) }
  }

  ways
}
