// What the tests of several modules share. It's apart from model.tests, which mustn't call
// the package's code.

import sim
import tasks
import ./heap { ObjectHeap, RegionWords }
import ./model

// Adding this to an address makes a weak link.
pub const weak: u64 = 1 << 63

// The header of an object that has one data word.
pub const one_word: u64 = 1 << 32

pub fn load(scene: model.Scene, region_words: RegionWords = 64) -> ObjectHeap {
  ObjectHeap.from_words(scene.words(), scene.root_addresses(), region_words)
}

// Whether `call` panics. A test may only ask this once.
pub fn panics<E: Copy>(call: fn() fails E) -> Bool {
  sim.allow_panics(1)
  tasks.isolated(() => {
    call()
    false
  }) catch tasks.StopReport(_) {
    true
  }
}
