// A parallel compactor that slides a heap's reachable objects together, and keeps their order.

pub module

import ./heap

pub type ObjectHeap = heap.ObjectHeap
pub type Address = heap.Address
pub type RegionWords = heap.RegionWords
pub type BadImage = heap.BadImage
