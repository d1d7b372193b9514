// Works out which words of the packed heap will be headers and links, before any word has moved.

import parallel
import ./bitmap { block_words }
import ./forwarding { Forwarding }
import ./heap { Tags }

internal fn packed_tags(tags: Tags, forwarding: Forwarding, threads: Int) -> Tags {
  require threads >= 1

  blocks = bitmap.blocks_for(forwarding.live_words)
  var headers = List.filled(blocks, u64(0)), links = List.filled(blocks, u64(0))
  part_blocks = blocks.ceil_div(threads)
  part_words = part_blocks * block_words
  parallel.each_index(forwarding.live_words.ceil_div(part_words), part => {
    edit part_headers = headers.chunk_up_to(part, part_blocks)
    edit part_links = links.chunk_up_to(part, part_blocks)
    (start, end) = forwarding.old_range(part, part_words)
    pack_range(tags, forwarding, start, end, edit part_headers, edit part_links)
  })

  Tags { headers, links }
}

fn pack_range(
  tags: Tags,
  forwarding: Forwarding,
  start: Size,
  end: Size,
  edit headers: [u64],
  edit links: [u64],
) {
  var to: Size = 0
  forwarding.each_run(start, end, (at, count) => {
    bitmap.copy_run(tags.headers, at, count, edit headers, to)
    bitmap.copy_run(tags.links, at, count, edit links, to)
    to += count
  })
}
