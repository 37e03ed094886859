// When each block is fetched and committed. This never sees the machine, so it can't change it.
//
// `fetch` and `retire` aren't inline, and claim all that `run` needs of them. When its proof had to
// look inside, an importer's `claim never panics` failed, which only slow/importer.sh shows.

import ./frames { Frame, Frames }
import ./hazards { Hazards }
import ./isa { slot_count }
import ./timing { Cycle, Timing, max_in_flight }
import ./wiring { WiredBlock }

// The most instructions that can be fetched behind one wrong guess.
pub const max_discarded = (max_in_flight - 1) * slot_count

pub type Pipeline {
  pub readonly timing: Timing,
  frames: Frames,
  // The block that really followed each, on its latest turn. It's a Map so that a short run of a
  // large program needn't make room for every block.
  history: Map<Size, Size> = Map(),
  // The youngest block on the right path, its frame and its fetch.
  pub readonly youngest: Size? = none,
  frame: Frame = 0,
  fetch_start: Cycle = 0,
  pub readonly fetch_end: Cycle = 0,
  // When the last block to commit or fail has left.
  pub readonly end: Cycle = 0,
}
  claim @frames.count == @timing.in_flight and @frame < @frames.count

pub fn Pipeline.new(timing: Timing) -> Pipeline {
  claim result.timing == timing
    and result.end == 0
    and result.youngest is none
    and result.is_drained()

  Pipeline { timing, frames: Frames.new(timing.in_flight) }
}

// Fetches the block that really comes next. If a wrong guess came first, it returns the number of
// instructions that were discarded. The guess is only played out now that there's a next block, so
// there's never one behind the block that ends a run.
internal fn Pipeline.fetch(
  edit self,
  blocks: [WiredBlock],
  number: Size,
  hazards: Hazards,
) -> Int? {
  // With a `proved require` here, `stet add` would report the two indexes as unproved.
  require number < blocks.size, (@youngest else 0) < blocks.size
  proved require @is_drained(), hazards.clear_from <= @end <= Int.max_value() - slot_count
  claim never panics
  claim terminates
  claim @fetch_end <= @end + slot_count and @frames.are_free_by(@end) and @youngest == number
  claim @has_its_frame()
  claim if result is some(discarded) { 0 <= discarded <= max_discarded }
  claim if @timing.in_flight == 1 or @timing.predictor != :last { result is none }
  claim if @timing.in_flight == 1 { @fetch_start == @end }

  frame = @frames.after(@frame)
  var start = max(@fetch_end, @frames.free_from[frame]), discarded: Int? = none

  // A block that's alone in flight has left before the next can be fetched, so it needs no guess.
  if @timing.in_flight > 1 and @youngest is some(youngest) {
    known = hazards.last_arrival(blocks[youngest].exits)
    match @timing.predictor {
      :perfect => {}
      :wait => start = max(start, known)
      :last => {
        if start < known and @guess(youngest) != number {
          discarded = @fetch_wrong_path(blocks, youngest, known)
          start = known
        }

        @history[youngest] = number
      }
    }
  }

  @youngest = number
  @frame = frame
  @fetch_start = start
  @fetch_end = start + @fetch_cycles(blocks[number])
  discarded
}

fn Pipeline.guess(self, number: Size) -> Int {
  if @history.get(number) is some(follower) { follower } else { number + 1 }
}

// Follows the guesses behind the youngest block until its exit is `known`, and returns how many
// instructions their blocks have.
fn Pipeline.fetch_wrong_path(edit self, blocks: [WiredBlock], youngest: Size, known: Cycle) -> Int {
  proved require @frames.are_free_by(@end), known <= @end <= Int.max_value() - slot_count
  claim @frames.are_free_by(@end) and @frames.hold_no_more_past(old @frames, known)
  claim 0 <= result <= max_discarded

  var number = youngest, frame = @frame, fetch_end = @fetch_end, discarded = 0
  for depth in 1..@timing.in_flight {
    invariant @frames.are_free_by(@end) and @frames.hold_no_more_past(old @frames, known)
    invariant 0 <= discarded <= (depth - 1) * slot_count

    frame = @frames.after(frame)
    start = max(fetch_end, @frames.free_from[frame])
    if start >= known { break }

    guess = @guess(number)
    block = blocks.get(guess) else break
    @frames.hold(frame, start, known)
    number = guess
    fetch_end = start + @fetch_cycles(block)
    discarded += block.nodes.size
  }

  discarded
}

inline fn Pipeline.fetch_cycles(self, block: WiredBlock) -> Int {
  block.nodes.size.ceil_div(@timing.fetch_width)
}

// Lets the youngest block leave, after the older ones. It finished running at `finish`.
internal fn Pipeline.retire(edit self, finish: Cycle, commits: Bool) {
  proved require @has_its_frame(), @fetch_end <= finish, @frames.are_free_by(@end)
  proved require max(@end, finish) + @timing.commit <= Int.max_value()
  claim never panics
  claim terminates
  claim max(old @end, finish) <= @end <= max(old @end, finish) + @timing.commit
  claim @is_drained()

  @end = max(@end, finish) + if commits { Int(@timing.commit) } else { 0 }
  @frames.hold(@frame, @fetch_start, @end)
}

// Whether every block that was fetched has left by `end`.
pub spec fn Pipeline.is_drained(self) -> Bool {
  @fetch_end <= @end and @frames.are_free_by(@end) and @frames.free_from[@frame] == @end
}

// Whether the youngest block's frame was free when its fetch began.
pub spec fn Pipeline.has_its_frame(self) -> Bool {
  @frames.free_from[@frame] <= @fetch_start <= @fetch_end
}
