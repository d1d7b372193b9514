// Imports that are cancelled, in the working day's scene.

import compactor { Address, ObjectHeap, Report }
import random
import ./editor

// A busy machine gets several tries.
const tries = 5

// An import is 115 MiB when the scene has 115,000 groups.
const import_words_per_group = 131

type Import = plain | attached | packed_midway

// Each kind of import has to leave the words as they were, in a tenth of a compaction's time.
pub fn check_drops(groups: Size) {
  var rng = random.new(1)
  var heap = compactor.compact(editor.open_scene(groups, 1 << 16, edit rng), 4).heap
  for kind in Import.all {
    for attempt in 1..=tries {
      editor.replace_groups(edit heap, 0.05, edit rng)
      if kind is :packed_midway { heap = compactor.compact(heap, 4).heap }
      before = heap.words()
      first = editor.import_groups(edit heap, groups * import_words_per_group, edit rng)
      match kind {
        :plain => {}
        :attached => attach_and_detach(edit heap, first)
        :packed_midway => heap = pack_with(heap, first)
      }

      imported = heap.size - before.size
      start = Clock.monotonic()
      dropped = heap.drop_from(first)
      drop = Clock.monotonic() - start
      if dropped.freed_words != imported or heap.words() != before {
        panic("wrong heap: {kind.name}")
      }

      pack_start = Clock.monotonic()
      heap = compactor.compact(heap, 1).heap
      pause = Clock.monotonic() - pack_start
      Console.print("{drop.micros()} us against {pause.ms()} ms: {imported >> 17} MiB, {kind.name}")

      if drop * 10 <= pause { break }
      if attempt == tries {
        panic("a drop takes over a tenth of a compaction: {kind.name}")
      }
    }
  }
}

// The scene links to the import for a while, and has ten handles for each of its groups.
fn attach_and_detach(edit heap: ObjectHeap, first: Address) {
  scene = heap.roots[1]
  var selecting = random.new(2)
  editor.select_nodes(edit heap, 10 * Int(heap.link_count(scene)), edit selecting)
  _ = heap.new_handle(first)
  group = heap.link(scene, 0)
  heap.set_link(scene, 0, first)
  heap.set_link(scene, 0, group)
}

// Packs the heap while the import is a root. There's no garbage before it, so it stays in place.
fn pack_with(take heap: ObjectHeap, first: Address) -> ObjectHeap {
  roots = copy heap.roots
  heap.set_roots(roots + [first])
  var packed = compactor.compact(heap, 4).heap
  packed.set_roots(roots)
  packed
}

// An artist tries the import's material on `count` nodes, and then cancels.
pub fn check_refusal(groups: Size, count: Size) {
  var rng = random.new(1)
  var heap = compactor.compact(editor.open_scene(groups, 1 << 16, edit rng), 4).heap
  for _ in 0..tries {
    editor.replace_groups(edit heap, 0.05, edit rng)
    var expected = heap.words()
    first = editor.import_groups(edit heap, groups * import_words_per_group, edit rng)
    for node in editor.pick_nodes(heap, count, edit rng) {
      heap.set_link(node, 1, first)
      expected[node + 1] = 0
    }

    start = Clock.monotonic()
    clear_and_drop(edit heap, first)
    cancel = Clock.monotonic() - start
    if heap.words() != expected { panic("wrong heap: {count} strong links") }

    pack_start = Clock.monotonic()
    heap = compactor.compact(heap, 1).heap
    pause = Clock.monotonic() - pack_start
    Console.print("{cancel.ms()} ms against {pause.ms()}: {count} strong links")

    // That's about one compaction. With links in every region, the two take nearly the same time.
    if cancel * 4 <= pause * 5 { return }
  }

  panic("clearing a refused drop takes longer than a compaction: {count} strong links")
}

// Follows README.md's advice to the end.
pub fn clear_and_drop(edit heap: ObjectHeap, first: Address) {
  _ = heap.drop_from(first) catch :held_by_link(_, _) {
    for link in heap.strong_links_into(first) { heap.set_link(link.object, link.index, none) }
    heap.drop_from(first)
  }
}

// Twenty compactions mustn't double the time to drop an import that `count` nodes have weak links
// to.
pub fn check_packed_import(groups: Size, count: Size) {
  for _ in 0..tries {
    (usual, drop) = (time_packed_import(groups, count, 0), time_packed_import(groups, count, 20))
    Console.print("{drop.micros()} us against {usual.micros()}: after twenty compactions")
    if drop <= usual * 2 { return }
  }

  panic("compactions slow the drop of an import")
}

// A thousandth of the groups are deleted before each compaction.
fn time_packed_import(groups: Size, count: Size, compactions: Size) -> Duration {
  var rng = random.new(1)
  var heap = compactor.compact(editor.open_scene(groups, 1 << 16, edit rng), 4).heap
  editor.replace_groups(edit heap, 0.05, edit rng)
  first = editor.import_groups(edit heap, groups * import_words_per_group, edit rng)
  heap.set_roots(heap.roots + [first])
  handle = heap.new_handle(first)
  nodes = Set.of(editor.pick_nodes(heap, count, edit rng)).keys()
  for node in nodes { heap.set_weak_link(node, 1, first) }
  node_handles = nodes.map(node => heap.new_handle(node))

  for _ in 0..compactions {
    for _ in 0..groups / 1000 { heap.set_link(heap.roots[1], rng.below(groups), none) }
    heap = compactor.compact(heap, 4).heap
  }

  heap.set_roots(heap.roots[..3].list())
  emptied_links = node_handles.count(node => heap.address_of(node) is not none)
  moved = heap.address_of(handle) else panic("the import was a root")
  start = Clock.monotonic()
  dropped = heap.drop_from(moved)
  drop = Clock.monotonic() - start
  if dropped.report != (Report { dead_handles: [handle], emptied_links }) {
    panic("wrong report: after {compactions} compactions")
  }

  drop
}

// A preview's material that `count` nodes have weak links to is dropped, and then the import before
// it. Nothing ever led to that, so it has to go in a few milliseconds.
pub fn check_preview(groups: Size, count: Size) {
  var rng = random.new(1)
  var heap = compactor.compact(editor.open_scene(groups, 1 << 16, edit rng), 4).heap
  for _ in 0..tries {
    editor.replace_groups(edit heap, 0.05, edit rng)
    first = editor.import_groups(edit heap, groups * import_words_per_group, edit rng)
    material = heap.allocate(0, 8)
    nodes = Set.of(editor.pick_nodes(heap, count, edit rng))
    for node in nodes { heap.set_weak_link(node, 1, material) }
    preview = heap.drop_from(material)
    if preview.freed_words != 9 or preview.report.emptied_links != nodes.size {
      panic("wrong report: a preview with {count} links")
    }

    start = Clock.monotonic()
    dropped = heap.drop_from(first)
    drop = Clock.monotonic() - start
    if dropped.report != (Report {}) { panic("wrong report: after a preview with {count} links") }

    Console.print("{drop.micros()} us: after a preview with {count} links")
    if drop <= 3ms { return }
  }

  panic("an earlier drop slows the next: after a preview with {count} links")
}
