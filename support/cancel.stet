// Imports that are cancelled, in the working day's scene.

import compactor { Address, ObjectHeap, Report }
import random
import ./editor
import ./timing { Limit, Times, timed }

// A drop is held to a tenth of a compaction on one thread.
const drop_limit = Limit { percent: 10, tries: 5 }

// Clearing a refusal is held to about one. With links in every region, the two are nearly equal.
const refusal_limit = Limit { percent: 125, tries: 5 }

// A drop after twenty compactions is held to twice that after none.
const packed_import_limit = Limit { percent: 200, tries: 5 }

// A drop that has no region to read is held to a fixed time.
const quick_drop = 3ms
const preview_limit = Limit { percent: 100, tries: 5 }

// An import is 115 MiB when the scene has 115,000 groups.
const import_words_per_group = 131

// A scene that's open in the editor, and the numbers that decide what the artist does next.
type Session { heap: ObjectHeap, groups: Size, rng: random.Rng }

fn Session.open(groups: Size) -> Session {
  var rng = random.new(1)
  packed = compactor.compact(editor.open_scene(groups, 1 << 16, edit rng), 4)
  Session { heap: take packed.heap, groups, rng }
}

fn Session.replace_some_groups(edit self) { editor.replace_groups(edit @heap, 0.05, edit @rng) }

// Returns the import's first object.
fn Session.add_import(edit self) -> Address {
  editor.import_groups(edit @heap, @groups * import_words_per_group, edit @rng)
}

fn Session.pick_nodes(edit self, count: Size) -> List<Address> {
  editor.pick_nodes(@heap, count, edit @rng)
}

type Import = plain | attached | packed_midway

// Each kind of import has to leave the words as they were.
pub fn check_drops(groups: Size) {
  var session = Session.open(groups)
  for kind in Import.all {
    timing.check("dropping an import that's {kind.name}", drop_limit, () => {
      session.replace_some_groups()
      if kind is :packed_midway { _ = timing.pack(edit session.heap, 4) }
      before = session.heap.words()
      first = session.add_import()
      edit heap = session.heap
      match kind {
        :plain => {}
        :attached => attach_and_detach(edit heap, first)
        :packed_midway => pack_with(edit heap, first)
      }

      imported = heap.size - before.size
      (dropped, time) = timed(() => heap.drop_from(first))
      if dropped.freed_words != imported or heap.words() != before {
        panic("wrong heap: {kind.name}")
      }

      Times { time, usual: timing.pack(edit heap, 1).time }
    })
  }
}

// The scene links to the import for a while, and has ten handles for each of its groups.
fn attach_and_detach(edit heap: ObjectHeap, first: Address) {
  scene = heap.roots[1]
  var selecting = random.new(2)
  editor.select_nodes(edit heap, 10 * Int(heap.link_count(scene)), edit selecting)
  _ = heap.new_handle(first)
  group = heap.link(scene, 0)
  heap.set_link(scene, 0, first)
  heap.set_link(scene, 0, group)
}

// Packs the heap while the import is a root. There's no garbage before it, so it stays in place.
fn pack_with(edit heap: ObjectHeap, first: Address) {
  roots = copy heap.roots
  heap.set_roots(roots + [first])
  _ = timing.pack(edit heap, 4)
  heap.set_roots(roots)
}

// An artist tries the import's material on `count` nodes, and then cancels.
pub fn check_refusal(groups: Size, count: Size) {
  var session = Session.open(groups)
  timing.check("clearing {count} strong links", refusal_limit, () => {
    session.replace_some_groups()
    var expected = session.heap.words()
    first = session.add_import()
    nodes = session.pick_nodes(count)
    edit heap = session.heap
    for node in nodes {
      heap.set_link(node, 1, first)
      expected[node + 1] = 0
    }

    (_, time) = timed(() => clear_and_drop(edit heap, first))
    if heap.words() != expected { panic("wrong heap: {count} strong links") }
    Times { time, usual: timing.pack(edit heap, 1).time }
  })
}

// Follows README.md's advice to the end.
pub fn clear_and_drop(edit heap: ObjectHeap, first: Address) {
  _ = heap.drop_from(first) catch :held_by_link(_, _) {
    for link in heap.strong_links_into(first) { heap.set_link(link.object, link.index, none) }
    heap.drop_from(first)
  }
}

// Compactions mustn't slow the drop of an import that `count` nodes have weak links to.
pub fn check_packed_import(groups: Size, count: Size) {
  timing.check("a drop after twenty compactions", packed_import_limit, () => {
    usual = time_packed_import(groups, count, compactions: 0)
    Times { usual, time: time_packed_import(groups, count, compactions: 20) }
  })
}

// A thousandth of the groups are deleted before each compaction.
fn time_packed_import(groups: Size, count: Size, compactions: Size) -> Duration {
  var session = Session.open(groups)
  session.replace_some_groups()
  first = session.add_import()
  nodes = Set.of(session.pick_nodes(count)).keys()
  edit heap = session.heap
  heap.set_roots(heap.roots + [first])
  handle = heap.new_handle(first)
  for node in nodes { heap.set_weak_link(node, 1, first) }
  node_handles = nodes.map(node => heap.new_handle(node))

  for _ in 0..compactions {
    for _ in 0..groups / 1000 {
      heap.set_link(heap.roots[1], session.rng.below(groups), none)
    }

    _ = timing.pack(edit heap, 4)
  }

  heap.set_roots(heap.roots[..3].list())
  emptied_links = node_handles.count(node => heap.address_of(node) is not none)
  moved = heap.address_of(handle) else panic("the import was a root")
  (dropped, time) = timed(() => heap.drop_from(moved))
  if dropped.report != (Report { dead_handles: [handle], emptied_links }) {
    panic("wrong report: after {compactions} compactions")
  }

  time
}

// A preview's material that `count` nodes have weak links to is dropped, and then the import before
// it, which nothing ever led to.
pub fn check_preview(groups: Size, count: Size) {
  var session = Session.open(groups)
  timing.check("a drop after a preview with {count} links", preview_limit, () => {
    session.replace_some_groups()
    first = session.add_import()
    nodes = Set.of(session.pick_nodes(count))
    edit heap = session.heap
    material = heap.allocate(0, 8)
    for node in nodes { heap.set_weak_link(node, 1, material) }
    preview = heap.drop_from(material)
    if preview.freed_words != 9 or preview.report.emptied_links != nodes.size {
      panic("wrong report: a preview with {count} links")
    }

    (dropped, time) = timed(() => heap.drop_from(first))
    if dropped.report != (Report {}) { panic("wrong report: after a preview with {count} links") }
    Times { time, usual: quick_drop }
  })
}
