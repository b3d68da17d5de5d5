// Setting a point and looking at a frame aren't proved free of panics, so this tries them on
// expressions that ignore the types, with symbols at the ends of their ranges.

import random
import snappoint { Field, Record, Recorder, Symbols, Target, Type, Variable }

const top = u64.max_value()

fn odd_symbols() -> Symbols {
  (huge, pointer) = (Type.record("Huge"), Type.pointer(:record("Huge")))
  fields = [
    Field { name: "items", offset: 0, type: :array(pointer, (1 << 29) - 1) },
    Field { name: "next", offset: u32.max_value() - 8, type: pointer },
    Field { name: "tail", offset: u32.max_value() - 1, type: :i8 },
  ]

  Symbols(
    [Record { name: "Huge", size: u32.max_value(), fields, link: "next" }],
    [
      Variable { name: "p", type: pointer, location: :register(255) },
      Variable { name: "last", type: huge, location: :address(top) },
      Variable { name: "middle", type: :u64, location: :address((1 << 63) - 4) },
      Variable { name: "below", type: :array(:i64, 2), location: :relative(0, Int.min_value()) },
      Variable { name: "above", type: huge, location: :relative(0, Int.max_value()) },
    ],
  )
}

// Every byte and register is the same. It refuses long reads, to keep the test small.
data Uniform { byte: u8 }

Uniform is Target {
  fn register(self, _number: u8) -> u64? { top / 255 * @byte }

  fn read(self, _address: u64, size: Size, edit into: List<u8>) -> Bool {
    if size > 64 { return false }
    into.grow_by(size, @byte)
    true
  }
}

const leaves = "p p last middle below above null true 0 1 0x8000000000000000 0xffffffffffffffff"

// Each @ is a smaller expression.
const shapes = "(*@) (&@) -@ !@ @.items @.next @->tail @[@] @[@] @*@ @/@ @-@ @==@ @&&@ @||@ @[ )@"
const wholes = """
  @ @ first(@,0) first(@,0xffffffffffffffff) first(@,3).next.tail
  slice(@,@,1) slice(@,@,0xffffffffffffffff) text(@,@,0xffffffff) text(@,0xffffffffffffffff)
  slice(@,@,0xffffffffffffffff).next.tail first(@,0xffffffffffffffff).tail
  """

fn any_text(edit rng: random.Rng, forms: Str, depth: Int) -> Text {
  choices = forms.words().list()
  parts = choices[rng.below(choices.size)].split('@').list()
  var text: Text = parts[0]
  for part in parts[1..] {
    text += any_text(edit rng, if depth > 1 { shapes } else { leaves }, depth - 1)
    text += part
  }

  text
}

test "any expression is refused at one of its bytes, or is captured without a panic" (seed: u32) {
  var rng = random.new(seed), recorder = Recorder(odd_symbols())
  watches = List.filled_by(100, _ => any_text(edit rng, wholes, 1 + rng.below(4))).filter(text => {
    _ = recorder.add(0, [text], reads: 0) catch error {
      expect error.expression == text and error.offset <= text.size
      return false
    }

    true
  })

  id = recorder.add(0, watches.map(text => text[..]), reads: 100)
  with Target = Uniform { byte: each(0, 0x7f, 0xff) } { recorder.pass(0) }
  point = try recorder.point(id)
  frame = try point.frame(1)
  expect frame.watches() == watches.map(text => (text, frame.evaluate(text)))
  expect frame.size() <= point.plan.bytes()
  expect "{point.plan}".lines().size >= point.plan.reads()
}

test "any condition is refused by name, or is true or false as it is on the left of &&" (
  seed: u32,
) {
  var rng = random.new(seed), recorder = Recorder(odd_symbols())
  program = Uniform { byte: each(0, 0x7f, 0xff) }
  for _ in 0..20 {
    text = any_text(edit rng, "@", 1 + rng.below(3))
    id = recorder.add(
      0,
      ["*p", "last", "middle", "below", "above"],
      reads: 100,
      only_if: text,
    ) catch error {
      expect error.expression == text and error.offset <= text.size
      continue
    }

    plain = recorder.add(0, ["({text}) && true"], reads: 100)
    with Target = program { recorder.pass(0) }
    (_, truth) = (try recorder.remove(plain)?.frame(1)).watches()[0]
    point = try recorder.remove(id)
    expect point.skipped == Int(truth == :value(:bool(false)))
    expect point.frames().all(frame => frame.size() <= point.plan.bytes())
  }
}
