// A snapshot point, and the frames that its hits have saved.

import ../snappoint { Target }
import ./capture { Capturer, repeats_no_read }
import ./compiler { BadExpression, compile, compile_condition }
import ./evaluator { evaluate }
import ./expression { Expression }
import ./plan { Plan }
import ./reach { first_to_exceed }
import ./read_log { too_many_hits }
import ./snapshot { Region, Snapshot }
import ./symbols { Instruction, Symbols }
import ./tape { Saved, Tape, Usage }
import ./values { Outcome }

pub type FrameLimit = Size where it > 0

// What a point shares with its frames, so that they can outlive it.
type Site { symbols: Frozen<Symbols>, instruction: Instruction, watches: List<Watch> }
type Watch { text: Text, expression: Expression }

pub type Point {
  site: Frozen<Site>,
  pub readonly plan: Plan,
  // How many passes weren't skipped. Hits are numbered from 1 to this.
  pub readonly hits: Size = 0,
  // How many passes were skipped, because the condition was false.
  pub readonly skipped: Size = 0,
  capturer: Capturer,
  keep: FrameLimit?,
  // When `newer` has `keep` hits, the two change places, so old frames are dropped without a copy.
  newer: Tape = Tape(),
  older: Tape = Tape(),
  // What every hit saved, even if its frame has been dropped.
  history: ProofOnly<List<(Saved, Usage)>> = proof_only([]),
}
  claim @capturer.fits(@plan)
  claim @history.size == @hits and @newer.pending == Saved {}
  // The tapes have the latest hits, and at least as many as are kept.
  claim min(@hits, @keep else @hits) <= @older.finished.size + @newer.finished.size <= @hits
  claim @newer.finished == @history[@hits - @newer.finished.size..]
  claim @older.finished
    == @history[@hits - @newer.finished.size - @older.finished.size..@hits - @newer.finished.size]

// What one hit saved. It's a copy, which nothing that the program or the point does can change.
pub type Frame {
  site: Frozen<Site>,
  snapshot: Snapshot,
  pub readonly hit: Size,
  pub readonly usage: Usage,
}

// This and `capture` are for the recorder. As methods, they'd be exported along with Point.
pub fn new(
  take symbols: Frozen<Symbols>,
  instruction: Instruction,
  texts: [Str],
  allowance: Size,
  keep: FrameLimit?,
  max_items: Size,
  only_if: Str?,
) -> Point fails BadExpression {
  claim if succeeds { result.is_new(instruction, allowance, keep, only_if) }

  condition = only_if.map(text => compile_condition(symbols.value, instruction, text))
  watches = texts.map(text => Watch { text, expression: compile(symbols.value, instruction, text) })
  expressions = watches.map(watch => watch.expression)
  if first_to_exceed(expressions, allowance, max_items) is some(index) {
    message = "too many items to plan, since max_items is {max_items}"
    fail BadExpression { expression: texts[index], offset: 0, message }
  }

  plan = Plan.of(symbols.value, expressions, allowance, condition)
  Point {
    site: Frozen.of(Site { symbols, instruction, watches }),
    capturer: Capturer(plan, allowance),
    plan,
    keep,
  }
}

pub spec fn Point.is_new(
  self,
  instruction: Instruction,
  allowance: Size,
  keep: FrameLimit?,
  only_if: Str?,
) -> Bool {
  @hits == 0
    and @skipped == 0
    and @instruction() == instruction
    and @allowance() == allowance
    and @keep == keep
    and (@plan.condition is none) == (only_if is none)
}

pub fn Point.instruction(self) -> Instruction { @site.instruction }

// The most reads that one hit may make.
pub fn Point.allowance(self) -> Size { @capturer.allowance }

pub fn capture(edit point: Point) {
  claim Target.read.calls.size <= (old point).allowance()
  claim repeats_no_read()
  claim point.follows(old point)

  // In a hit, the history gains just what the target gives during this call.
  claim if point.history.get(old point.hits) is some((saved, usage)) {
    saved.adds_answers_to(Saved {})
      and usage.reads == Target.read.calls.size
      and if usage.is_cut_short { usage.reads == point.allowance() }
  }

  claim terminates
  claim never panics except [too_many_hits]

  if point.newer.hit_count() == point.keep {
    swap(edit point.newer, edit point.older)
    point.newer.clear()
  }

  if not point.capturer.run(point.plan, edit point.newer) {
    point.skipped = Size.of(point.skipped + 1) else too_many_hits()
    return
  }

  point.hits = Size.of(point.hits + 1) else too_many_hits()
  point.history = proof_only(point.history + [point.newer.finished[point.newer.finished.size - 1]])
}

// It's the same point, one hit or skipped pass later. What the earlier hits saved hasn't changed.
pub spec fn Point.follows(self, earlier: Point) -> Bool {
  is_hit = @hits == earlier.hits + 1 and @skipped == earlier.skipped
  is_skipped = @hits == earlier.hits and @skipped == earlier.skipped + 1
  (is_hit or (is_skipped and @plan.condition is not none))
    and earlier.history.is_prefix_of(@history)
    and identical(@site, earlier.site)
    and identical(@plan, earlier.plan)
    and @allowance() == earlier.allowance()
    and @keep == earlier.keep
}

// How many of the earliest hits no longer have a frame, because of `keep`.
pub fn Point.dropped(self) -> Size {
  claim @hits - result == min(@hits, @keep else @hits)

  if @keep is some(keep) { max(@hits - keep, 0) } else { 0 }
}

// Returns none if that hit hasn't happened, or its frame was dropped.
pub fn Point.frame(self, hit: Int) -> Frame? {
  claim (result is not none) == (1 <= hit <= @hits and @hits - hit < (@keep else @hits))
  claim if result is some(frame) { @is_frame_of(hit, frame) }

  if not @dropped() < hit <= @hits { return none }

  in_newer = @newer.hit_count() - 1 - (@hits - hit)
  (snapshot, usage) = if in_newer >= 0 {
    @newer.play(in_newer)
  } else {
    @older.play(@older.hit_count() + in_newer)
  }

  Frame { site: @site, snapshot, hit, usage }
}

// The frame shows what that hit saved, and nothing from any other, by this point's symbols.
spec fn Point.is_frame_of(self, hit: Int, frame: Frame) -> Bool {
  (saved, usage) = @history.get(hit - 1) else return false
  identical(frame.site, @site)
    and frame.hit == hit
    and frame.usage == usage
    and saved.is_shown_by(frame.snapshot)
}

// Every frame that's kept, oldest first.
pub fn Point.frames(self) -> List<Frame> {
  claim result.size == min(@hits, @keep else @hits)
  claim every index, frame in result { @is_frame_of(@hits - result.size + 1 + index, frame) }

  List.filled_by(
    @hits - @dropped(),
    index => @frame(@dropped() + 1 + index) else panic("that hit is kept"),
  )
}

// Evaluates any expression as of this hit, whether or not it was watched.
pub fn Frame.evaluate(self, text: Str) -> Outcome fails BadExpression {
  evaluate(@site.symbols.value, @snapshot, compile(@site.symbols.value, @site.instruction, text))
}

// Each of the point's expressions, with what it was at this hit.
pub fn Frame.watches(self) -> List<(Text, Outcome)> {
  @site.watches.map(
    watch => (watch.text, evaluate(@site.symbols.value, @snapshot, watch.expression))
  )
}

// The memory that was saved, in order of address.
pub fn Frame.regions(self) -> [Region] { @snapshot.regions }

// How many bytes of memory were saved.
pub fn Frame.size(self) -> Int { @snapshot.regions.sum(region => Int(region.bytes.size)) }
