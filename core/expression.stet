// An expression after its names and types are resolved. It's a flat list of nodes, each of which
// uses only earlier ones, so it's planned and evaluated without recursion.

import ./numbers { Number, Operator }
import ./symbols { Scalar, Type }

// A position in a list of nodes.
internal type NodeId = Size

// Offsets are kept apart from their base, so that the planner can see which loads are neighbors.
internal data Address { base: NodeId, offset: Int = 0 }

// A load on the right of && or ||, or from a slice's item, is only needed if this node isn't 0.
internal type Guard = NodeId?

internal type Node =
  | constant(Number)
  | register(u8, Scalar)
  | load(Address, Scalar, Guard)
  | non_null(NodeId)
  | binary(Operator, NodeId, NodeId)
  // 0 if the first node is, whatever became of the second, and otherwise the second.
  | both(NodeId, NodeId)
  // Only a graph has the rest. This is like non_null, but has no value once the list has looped
  // back.
  | unvisited(NodeId, Chain)
  // Like non_null, but it has no value unless the second node has one.
  | gated(NodeId, NodeId)
  // The item that a loop has reached. It's named by a node that identifies the list and by the
  // loop's first item, so that loops over the same items share their reads.
  | cursor(NodeId, u64)

// A linked list, by the address of its first node and the offset of its links.
internal data Chain { first: NodeId, link: u32 }

// A place isn't loaded until its value is needed, since often only one of its fields is.
internal type Source = place(Address) | node(NodeId)

internal data Operand { type: Type, source: Source }

// What to take from an item. It follows the pointer at each of the offsets in `hops` in turn, and
// finds a value of `type` at `offset` from where it ends up.
internal data Pick { hops: List<Int> = [], offset: Int = 0, type: Type }

// Where the next pointer or the value is, once this many pointers have been followed.
internal fn Pick.offset_after(self, hops: Size) -> Int { @hops.get(hops) else @offset }

// Visits up to `count` nodes of a linked list.
internal data Walk {
  head: Address,
  // Whether the head is a pointer's value, so that 0 means an empty list.
  may_be_null: Bool,
  count: u64,
  link: u32,
  pick: Pick,
}

// Values of `type` that lie one after another.
internal data Items {
  start: Address,
  // Whether the start is a pointer's value, so that there's no item at 0.
  may_be_null: Bool,
  type: Type,
}

// Takes `length` items, or `limit` if that's fewer. A length that's out of bounds has no value.
internal data Slice {
  form: Form,
  items: Items,
  length: NodeId,
  limit: u64,
  // Without this, the items are whole.
  pick: Pick?,
}

// How a slice was written, which decides what kind of value it gives.
internal type Form = slice | text | first

// Takes bytes until one is zero, or it has `limit` of them.
internal data ZeroEnded { bytes: Items, limit: u64, is_limit_the_end: Bool }

internal type Result = single(Operand) | walk(Walk) | slice(Slice) | zero_ended(ZeroEnded)

// The type of its value, or of each item. It's none if there can't be any items.
internal fn Result.type_given(self) -> read Type? {
  from self

  match self {
    :single(operand) if operand.type is not :array(_, 0) => operand.type
    :walk(walk) if walk.count > 0 => walk.pick.type
    :slice(slice) if slice.limit > 0 => if slice.pick is some(pick) {
      pick.type
    } else {
      slice.items.type
    }
    :zero_ended(text) if text.limit > 0 => text.bytes.type
    else => none
  }
}

internal data Expression { nodes: List<Node>, result: Result }

// A point's `only_if`. It's false if the node `value` is 0.
internal data Condition { nodes: List<Node>, value: NodeId }

internal fn Address.plus(self, bytes: Int) -> Address {
  Address { base: @base, offset: @offset +% bytes }
}
