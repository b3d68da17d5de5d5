// What evaluating an expression can give.

import ./numbers { Fault }

pub type Value =
  | number(i128)
  | bool(Bool)
  | pointer(u64)
  | record(List<Member>)
  | items(List<Value>)
  // The items of a linked list, up to where it came back to a node that it had already passed.
  | circular(List<Value>)
  // A slice's items, and how many more its limit left out.
  | slice(List<Value>, u64)
  // A text's bytes, and how many more its limit left out.
  | text(List<u8>, u64)
  // The bytes of a zero-ended text that reached its limit. Nobody looked whether there are more.
  | unfinished_text(List<u8>)

pub data Member { name: Text, value: Value }

// The first thing that an expression needed and that the hit didn't capture.
pub type Missing = memory(u64) | register(u8)

// A value or a fault is what the expression would have given at a breakpoint.
pub type Outcome = value(Value) | fault(Fault) | unavailable(Missing)

Value is Shown {
  fn text(self) -> Text {
    match self {
      :number(number) => "{number}"
      :bool(truth) => "{truth}"
      :pointer(0) => "null"
      :pointer(address) => "0x{address.hex(1)}"
      :record(members) => "\{{members.map(each => "{each.name}: {each.value}").join(", ")}}"
      :circular(items) => "[{items.map(item => "{item}, ").join("")}<loops back>]"
      :slice(items, more) if more > 0 => "[{items.map(item => "{item}, ").join("")}<{more} more>]"
      :items(items) | :slice(items, _) => "[{items.map(item => "{item}").join(", ")}]"
      :text(bytes, 0) => quoted(bytes)
      :text(bytes, more) => "{quoted(bytes)} <{more} more>"
      :unfinished_text(bytes) => "{quoted(bytes)}..."
    }
  }
}

fn quoted(bytes: [u8]) -> Text {
  var shown = "\""
  for byte in bytes {
    match byte {
      '"' | '\\' => shown.add("\\{Char(byte)}")
      0x20..=0x7e => shown.push(byte)
      else => shown.add("\\x{byte.hex(2)}")
    }
  }

  shown + "\""
}

Outcome is Shown {
  fn text(self) -> Text {
    match self {
      :value(value) => "{value}"
      :fault(fault) => "<{fault.message}>"
      :unavailable(:memory(address)) => "<unavailable: memory at 0x{address.hex(1)}>"
      :unavailable(:register(number)) => "<unavailable: register {number}>"
    }
  }
}
