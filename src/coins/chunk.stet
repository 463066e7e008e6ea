// A chunk is a series of launches that one core runs, an eighth of them in each lane.
import ./flips { Flips, Lanes, lane_count, min_order }

// A count for each lane.
pub type Counts = [u16; lane_count]

// This is as many as a lane's counts have room for.
pub const max_chunk_order = 15
pub type ChunkOrder = Int where min_order <= it <= max_chunk_order

// Each lane has 2^order launches, in blocks of 2^block_order. The cups are checked after each
// block.
pub data Chunk { start: Flips, order: ChunkOrder, block_order: ChunkOrder }
  where block_order <= order

pub fn Chunk.lanes(self) -> Lanes { @start.spread(@order) }

pub fn Chunk.launches(self) -> Int { lane_count * @steps() }

// These count the launches in one lane.
pub fn Chunk.steps(self) -> Int { 1 << @order }

pub fn Chunk.block_steps(self) -> Int { 1 << @block_order }

pub fn Chunk.ends_block(self, steps_done: Size) -> Bool { steps_done & (@block_steps() - 1) == 0 }
