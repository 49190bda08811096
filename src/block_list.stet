// A long list that's kept in blocks, so that an insertion or a removal only moves one block's
// items.

const max_size = 1 << 48  // A plain list has the same limit.

pub type BlockList<T> {
  blocks: List<List<T>>,
  starts: List<Int>,  // the index of each block's first item, and then the list's size
  block_limit: Size,
  pub readonly items: ProofOnly<List<T>>,  // the plain list that it stands for
}
  claim are_blocks_of(@blocks, @starts, @items) and @items.size <= max_size

spec fn are_blocks_of<T>(blocks: [List<T>], starts: [Int], items: [T]) -> Bool {
  blocks.size > 0
    and starts.size == blocks.size + 1
    and starts[0] == 0
    and starts[blocks.size] == items.size
    and (every j in 0..starts.size {
      every i in 0..j { starts[i] <= starts[j] }
    })
    and (every b in 0..blocks.size { starts[b + 1] == starts[b] + blocks[b].size })
    and every b in 0..blocks.size {
      every i in 0..blocks[b].size { identical(blocks[b][i], items[starts[b] + i]) }
    }
}

// A block is split in two once it has more than `block_limit` items.
pub fn BlockList.new<T>(block_limit: Size = 2048) -> BlockList<T> {
  claim result.items.size == 0

  BlockList { blocks: [List<T>()], starts: [0, 0], block_limit, items: proof_only(List<T>()) }
}

pub fn BlockList.size<T>(self) -> Int {
  claim result == @items.size

  @starts[@blocks.size]
}

pub fn BlockList.item<T>(self, at: Int) -> read T {
  proved require 0 <= at < @items.size
  claim identical(result, @items[at])

  block = @block_of(at)
  @blocks[block][at - @starts[block]]
}

pub fn BlockList.set<T>(edit self, at: Int, take item: T) {
  proved require 0 <= at < @items.size
  claim identical(@items, (old @items)[..at] + [old item] + (old @items)[at + 1..])

  block = @block_of(at)
  @items = proof_only(@items[..at] + [item] + @items[at + 1..])
  @blocks[block][at - @starts[block]] = item
}

pub fn BlockList.insert<T>(edit self, at: Int, take item: T) {
  proved require 0 <= at <= @items.size
  claim identical(@items, (old @items)[..at] + [old item] + (old @items)[at..])

  if @size() == max_size { panic("memory runs out before a list is this long") }

  block = @block_of(at)
  @items = proof_only(@items[..at] + [item] + @items[at..])
  @blocks[block].insert(at - @starts[block], item)
  shift(edit @starts[block + 1..], 1)
  if @blocks[block].size > @block_limit { @split(block) }
}

// An emptied block is kept. There can't be many, since each took half a block of insertions to
// make.
pub fn BlockList.remove<T>(edit self, at: Int) {
  proved require 0 <= at < @items.size
  claim identical(@items, (old @items)[..at] + (old @items)[at + 1..])

  block = @block_of(at)
  @items = proof_only(@items[..at] + @items[at + 1..])
  _ = @blocks[block].remove(at - @starts[block])
  shift(edit @starts[block + 1..], -1)
}

fn shift(edit starts: [Int], change: Int) {
  proved require -1 <= change <= 1, every start in starts { 0 <= start <= max_size }
  claim every i, start in starts { start == (old starts)[i] + change }

  for edit start in starts { start += change }
}

fn BlockList.split<T>(edit self, block: Int) {
  proved require 0 <= block < @blocks.size
  claim identical(@items, old @items)

  half = @blocks[block].size / 2
  upper = @blocks[block].split_off(half)
  @blocks.insert(block + 1, upper)
  @starts.insert(block + 1, @starts[block] + half)
}

// The end of the list counts as part of the last block.
fn BlockList.block_of<T>(self, at: Int) -> Int {
  proved require 0 <= at <= @items.size
  claim 0 <= result < @blocks.size and @starts[result] <= at <= @starts[result + 1]
  claim if at < @items.size { at < @starts[result + 1] }

  @starts[..@blocks.size].partition_point(start => start <= at) - 1
}
