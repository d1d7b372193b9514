// Works out which words of the packed heap are headers and links.

import ./bitmap
import ./heap { Tags }
import ./region { Extent, Region }

internal fn tags_of(regions: [Region], size: Size, region_words: Size) -> Tags {
  var headers = List.filled(bitmap.blocks_for(size), u64(0)), links = copy headers, at = 0
  while at < size {
    extent = Extent(at, regions[at / region_words].words[at % region_words])
    bitmap.set(edit headers, at)
    for link in at + 1..extent.links_end { bitmap.set(edit links, link) }
    at = extent.end
  }

  Tags { headers, links }
}
