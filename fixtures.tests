// What the tests of several modules build their heaps from. It's apart from model.tests, which
// mustn't call the package's code.

import ./heap { ObjectHeap, RegionWords }
import ./model

// Adding this to an address makes a weak link.
pub const weak: u64 = 1 << 63

// The header of an object that has one data word.
pub const one_word: u64 = 1 << 32

pub fn load(scene: model.Scene, region_words: RegionWords = 64) -> ObjectHeap {
  ObjectHeap.from_words(scene.words(), scene.root_addresses(), region_words)
}
