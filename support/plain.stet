// The textbook compactor, on one thread and one flat list. It's what the package is timed against
// and compared with on large heaps, so it shares no code with it.

const weak: u64 = 1 << 63

pub fn compact(edit words: List<u64>, edit roots: [Size]) {
  var followed = List<Size>()
  _ = compact_and_follow(edit words, edit roots, edit followed)
}

// Also corrects the addresses in `followed`, or makes them 0. Returns how many links it emptied.
pub fn compact_and_follow(edit words: List<u64>, edit roots: [Size], edit followed: [Size]) -> Int {
  // By old address. It's 0 for garbage, and 1 for an object that's only been marked so far.
  var new_addresses = List.filled(words.size + 1, u64(0))
  var stack = roots.list()
  while stack.pop() is some(object) {
    if object == 0 or new_addresses[object] != 0 { continue }
    new_addresses[object] = 1
    for at in object..object + link_count(words[object - 1]) {
      if words[at] < weak { stack.push(Size(words[at])) }
    }
  }

  var header = 0, size = 0
  while header < words.size {
    if new_addresses[header + 1] != 0 {
      new_addresses[header + 1] = u64(size + 1)
      size += object_size(words[header])
    }

    header += object_size(words[header])
  }

  var emptied = 0
  header = 0
  while header < words.size {
    object = header + 1
    length = object_size(words[header])
    if new_addresses[object] != 0 {
      for at in object..object + link_count(words[header]) {
        if words[at] < weak {
          words[at] = new_addresses[Size(words[at])]
        } else if new_addresses[Size(words[at] - weak)] != 0 {
          words[at] = weak + new_addresses[Size(words[at] - weak)]
        } else {
          words[at] = 0
          emptied += 1
        }
      }

      words.copy_items(header, Size(new_addresses[object] - 1), length)
    }

    header += length
  }

  for edit root in roots { root = Size(new_addresses[root]) }
  for edit object in followed { object = Size(new_addresses[object]) }
  words.truncate(size)
  emptied
}

fn link_count(header: u64) -> Int { Int(header % (1 << 32)) }

fn object_size(header: u64) -> Int { 1 + link_count(header) + Int(header / (1 << 32)) }
