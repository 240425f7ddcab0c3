// Rule 10: a file's memory depends on the written bytes that it still holds. Each drawn history of
// writes and cuts is weighed against a twin, which writes just the bytes that are left at the end.
// This can't see a list's spare room, so test/memory.stet checks that that's freed.
import bytes
import random { Rng }
import tasks
import tenantfs { Volume }

// Twins may keep the same page in different ways, and a gap before one may take two pages' memory.
const max_ratio = 3

data Span { offset: Size, size: Size }
type Step = write(Span) | cut(Size)

type History { steps: List<Step> = [], size: Size = 0 }

fn History.write(edit self, offset: Size, size: Size) {
  @steps.push(:write(Span { offset, size }))
  @size = max(@size, offset + size)
}

fn History.cut(edit self, size: Size) {
  @steps.push(:cut(size))
  @size = size
}

// Every scale is as likely.
fn any_below(edit rng: Rng, bits: Int) -> Size { rng.below(1 << rng.between(0, bits)) }

// Some rows of writes. Each write may be cut off at once, or else its whole row may be later.
fn any_history(edit rng: Rng) -> History {
  var history = History {}
  for _ in 0..rng.between(1, 4) {
    start = [0, history.size][rng.below(2)] + any_below(edit rng, 24)
    size = 1 + any_below(edit rng, 12)
    stride = size + any_below(edit rng, 24)
    count = 1 + any_below(edit rng, 8)
    (is_backward, cuts_each) = (rng.chance(0.2), rng.chance(0.3))
    for step in 0..count {
      offset = start + stride * if is_backward { count - 1 - step } else { step }
      history.write(offset, size)
      if cuts_each { history.cut(offset) }
    }

    if rng.chance(0.7) {
      history.cut(max(start + any_below(edit rng, 24) - any_below(edit rng, 12), 0))
    }
  }

  history
}

fn History.twin(self) -> History {
  var steps: List<Step> = [:cut(@size)], end = @size
  for step in reverse @steps {
    match step {
      :cut(size) => end = min(end, size)
      :write(Span { offset, size }) => if offset < end {
        steps.push(:write(Span { offset, size: min(size, end - offset) }))
      }
    }
  }

  History { steps: steps.reversed(), size: @size }
}

// How much more memory a volume takes once one of its files has had this history.
fn History.weigh(self) -> Int {
  var volume = Volume.stamped(1, 1 << 50)
  file = volume.create_file(volume.root, "file")

  // This sets aside the volume's one record for a file with bytes, so that isn't counted.
  volume.append(file, "x")
  volume.resize(file, 0)

  before = memory_of(volume)
  for step in @steps {
    match step {
      :write(span) => volume.write(file, span.offset, List.filled(span.size, u8(7)))
      :cut(size) => volume.resize(file, size)
    }
  }

  max(memory_of(volume) - before, 0)
}

fn memory_of(volume: Volume) -> Int { bytes.memory_size(volume) else panic("it's all plain data") }

test "a file takes about as much memory as if what was cut off was never written" (seed: u32) {
  var rng = random.new(seed)
  for _ in 0..10 {
    history = any_history(edit rng)
    expect history.weigh() <= max_ratio * history.twin().weigh()
  }
}

test "files that were 1 GB and are cut to a byte don't keep megabytes each" {
  set_time_limit(120s)
  used = tasks.isolated(limits: tasks.Limits { memory: 64 << 20 }, () => {
    var volume = Volume.stamped(1, 1 << 20)
    for number in 0..40 {
      file = volume.create_file(volume.root, "{number}")
      for step in 0..4096 { volume.write(file, step << 18, "x") }
      volume.resize(file, 1)
    }

    volume.used(volume.root)
  })

  expect used == 40
}
