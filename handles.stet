// Numbers by which a caller follows objects from one compaction to the next. They're kept beside
// the heap, where marking never looks, so they keep nothing alive.

import ./bitmap { is_set, set_before }
import ./forwarding { Forwarding }
import ./heap { Address, ObjectHeap }

pub type Handle = Int

pub data LivingHandle { handle: Handle, object: Address }

// A heap's living handles in ascending order, and the next number to be given.
pub data SavedHandles { living: List<LivingHandle>, next: Handle }

// These hold the next number, and an index into the living handles.
pub type BadHandles = bad_next(Handle) | bad_number(Size) | bad_address(Size)

BadHandles is Shown {
  fn text(self) -> Text {
    match self {
      :bad_next(next) => "the next handle's number is {next}, which is below 1"
      :bad_number(index) =>
        "the handles' numbers don't ascend from 1 to below the next one, at entry {index}"
      :bad_address(index) => "the handle in entry {index} doesn't lead to an object"
    }
  }
}

// A released handle's entry has this for its object, until it's swept away with others.
const released: Address = 0

// Numbers are given in ascending order, so the entries stay sorted as they're pushed. A handle
// that has been given and has no entry is dead or released.
pub type Handles {
  entries: List<LivingHandle> = [],
  released_count: Size = 0,
  pub readonly next: Handle = 1,
}
  claim are_in_order(@entries, @next)
  claim @released_count == @entries.count(entry => entry.object == released)
  // Released handles never take more entries than the living ones do.
  claim 2 * @released_count <= @entries.size

// Whether the numbers ascend from at least 1 to below `next`.
pub spec fn are_in_order(entries: [LivingHandle], next: Int) -> Bool {
  next >= 1 and every j, later in entries {
    1 <= later.handle < next and every i in 0..j { entries[i].handle < later.handle }
  }
}

pub spec fn Handles.leads(self, handle: Int, object: Int) -> Bool {
  object != 0 and any entry in @entries { entry.handle == handle and entry.object == object }
}

pub spec fn Handles.is_new(self) -> Bool { @next == 1 and @entries.is_empty() }

// Whether these are `before`, and its next number as a handle on `object`.
pub spec fn Handles.is_with(self, before: Handles, added: Handle, object: Address) -> Bool {
  added == before.next and @next == added + 1 and every handle: Handle, target: Address {
    @leads(handle, target)
      == if handle == added { target == object } else { before.leads(handle, target) }
  }
}

pub spec fn Handles.is_without(self, before: Handles, gone: Handle) -> Bool {
  @next == before.next and every handle: Handle, object: Address {
    @leads(handle, object) == (handle != gone and before.leads(handle, object))
  }
}

pub fn Handles.new() -> Handles {
  claim result.is_new()

  Handles {}
}

// Whether `saved` has just these handles.
pub spec fn Handles.are_saved_as(self, saved: SavedHandles) -> Bool {
  saved.next == @next
    and are_in_order(saved.living, saved.next)
    and every handle: Handle, object: Address {
      @leads(handle, object) == saved.living.has(LivingHandle { handle, object })
    }
}

pub fn Handles.save(self) -> SavedHandles {
  claim @are_saved_as(result)

  SavedHandles { living: @entries.filter(entry => entry.object != released), next: @next }
}

pub fn Handles.load(saved: SavedHandles, heap: ObjectHeap) -> Handles fails BadHandles {
  claim if succeeds { result.are_saved_as(saved) }
  claim if heap.is_sound() {
    succeeds
      == (are_in_order(saved.living, saved.next)
        and every entry in saved.living { heap.is_object(entry.object) })
  }

  if saved.next < 1 { fail BadHandles.bad_next(saved.next) }

  var previous = 0
  for index, entry in saved.living {
    if not (previous < entry.handle < saved.next) { fail BadHandles.bad_number(index) }
    previous = entry.handle
  }

  if saved.living.find_where(entry => not heap.has_object(entry.object)) is some(index) {
    fail BadHandles.bad_address(index)
  }

  Handles { entries: saved.living, next: saved.next }
}

pub fn Handles.add(edit self, object: Address) -> Handle {
  require object != released
  claim @is_with(old self, result, object)

  handle = @next
  @next += 1
  @entries.push(LivingHandle { handle, object })
  handle
}

pub fn Handles.object_of(self, handle: Handle) -> Address? {
  claim every object: Address { @leads(handle, object) == (result == object) }

  @entries[try @find(handle)].object
}

pub fn Handles.release(edit self, handle: Handle) {
  claim @is_without(old self, handle)

  index = @find(handle) else return
  @entries[index].object = released
  @released_count += 1
  if 2 * @released_count > @entries.size {
    @entries.retain(entry => entry.object != released)
    @entries.shrink_to_fit()
    @released_count = 0
  }
}

// Whether these are the handles of `before` on objects below `first`, and `dead` has just the
// others, in ascending order.
pub spec fn Handles.are_cut_from(self, before: Handles, first: Int, dead: [Handle]) -> Bool {
  @next == before.next
    and (every handle: Handle, object: Address {
      @leads(handle, object) == (object < first and before.leads(handle, object))
    })
    and (every j in 0..dead.size {
      every i in 0..j { dead[i] < dead[j] }
    })
    and every handle: Handle {
      dead.has(handle) == any object: Address { object >= first and before.leads(handle, object) }
    }
}

// Takes the handles on the object at `first` and all later ones, and returns them.
pub fn Handles.drop_from(edit self, first: Address) -> List<Handle> {
  require first != released
  claim @are_cut_from(old self, first, result)

  dead = @entries.filter(entry => entry.object >= first).map(entry => entry.handle)
  prove every handle in dead {
    any entry in @entries {
      entry.handle == handle and entry.object >= first and @leads(handle, entry.object)
    }
  }

  if dead.is_empty() { return dead }

  // The released ones go too, or they might outnumber the living.
  @entries.retain(entry => entry.object != released and entry.object < first)
  @released_count = 0
  if dead.size > @entries.size { @entries.shrink_to_fit() }
  dead
}

// Returns the index of a living handle's entry.
fn Handles.find(self, handle: Handle) -> Size? {
  index = @entries.partition_point(entry => entry.handle < handle)
  entry = try @entries.get(index)
  if entry.handle == handle and entry.object != released { index } else { none }
}

// Returns the survivors' handles, at their new addresses, and then the handles that died.
pub simd fn Handles.after(self, forwarding: Forwarding) -> (Handles, List<Handle>) {
  claim result.0.follow(self, forwarding.marks) and @loses(result.1, forwarding.marks)

  spec marks = forwarding.marks
  var kept = List<LivingHandle>(), dead = List<Handle>()
  kept.reserve_exact(@entries.size - @released_count)
  for index, entry in @entries {
    invariant are_in_order(kept, @next) and every j in 0..dead.size {
      every i in 0..j { dead[i] < dead[j] }
    }

    invariant every later in @entries[index..] {
      (every one in kept { one.handle < later.handle })
        and every handle in dead { handle < later.handle }
    }

    invariant every one in kept {
      one.object != 0 and any was in @entries[..index] {
        was.handle == one.handle
          and is_set(marks, was.object - 1)
          and one.object == set_before(marks, was.object)
      }
    }

    invariant every handle in dead {
      any was in @entries[..index] {
        was.handle == handle and was.object != 0 and not is_set(marks, was.object - 1)
      }
    }

    invariant every was in @entries[..index] {
      if is_set(marks, was.object - 1) {
        any one in kept {
          one.handle == was.handle and one.object == set_before(marks, was.object)
        }
      } else {
        was.object == 0 or dead.has(was.handle)
      }
    }

    if entry.object == released { continue }
    if forwarding.keeps(entry.object) {
      kept.push(LivingHandle { ..entry, object: forwarding.new_position(entry.object) })
    } else {
      dead.push(entry.handle)
    }
  }

  // Shrinking copies the entries. If most are kept, the next compaction frees the room instead.
  if dead.size > kept.size { kept.shrink_to_fit() }
  (Handles { entries: kept, next: @next }, dead)
}

// Whether these are just the handles of `before` whose objects are live, each corrected once.
pub spec fn Handles.follow(self, before: Handles, marks: [u64]) -> Bool {
  @next == before.next and every handle: Handle, moved: Address {
    @leads(handle, moved) == any object: Address {
      before.leads(handle, object)
        and is_set(marks, object - 1)
        and moved == set_before(marks, object)
    }
  }
}

// Whether `dead` has just the handles whose objects aren't live, in ascending order.
pub spec fn Handles.loses(self, dead: [Handle], marks: [u64]) -> Bool {
  (every j in 0..dead.size {
    every i in 0..j { dead[i] < dead[j] }
  })
    and every handle: Handle {
      dead.has(handle)
        == any object: Address { @leads(handle, object) and not is_set(marks, object - 1) }
    }
}
