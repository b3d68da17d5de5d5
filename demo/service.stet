// A fraud screening service, as machine code with its symbols. It goes around a ring of payments
// forever, and raises an account's risk for each recent payment that was no larger than this one.

import ../machine { Machine, Op, first_address }
import ../snappoint { Field, Instruction, Record, Scope, Symbols, Type, Variable }

// The instruction that saves a payment's score as its account's new risk.
pub const scored: Instruction = 13

// The registers. `zero` is never written.
const zero = 0
const payment = 1
const account = 2
const score = 3
const recent = 4
const remaining = 5
const amount = 6
const scratch = 7

const code: List<Op> = [
  :load(scratch, 8, payment, 8),  // 0: account = payment->card->account
  :load(account, 8, scratch, 8),
  :load(score, 2, account, 0),   // 2: score = account->risk
  :load(recent, 8, account, 8),  // 3: recent = account->history
  :set(remaining, 3),
  :load(amount, 8, payment, 0),
  :jump_if_equal(recent, zero, scored),  // 6: for up to three recent payments
  :load(scratch, 8, recent, 0),
  :jump_if_less(amount, scratch, 10),  // 8:   if amount >= recent->amount, score += 10
  :add_constant(score, score, 10),
  :load(recent, 8, recent, 16),  // 10:  recent = recent->next
  :add_constant(remaining, remaining, -1),
  :jump_if_less(zero, remaining, 6),
  :store(score, 2, account, 0),    // 13: account->risk = score
  :load(payment, 8, payment, 16),  // 14: payment = payment->next
  :jump(0),
]

fn pointer_to(record: Str) -> Type { :pointer(:record(record)) }

pub fn symbols() -> Symbols {
  records = [
    Record {
      name: "Payment",
      size: 24,
      link: "next",
      fields: [
        Field { name: "amount", offset: 0, type: :i64 },
        Field { name: "card", offset: 8, type: pointer_to("Card") },
        Field { name: "next", offset: 16, type: pointer_to("Payment") },
      ],
    },
    Record {
      name: "Card",
      size: 16,
      fields: [
        Field { name: "number", offset: 0, type: :u64 },
        Field { name: "account", offset: 8, type: pointer_to("Account") },
      ],
    },
    Record {
      name: "Account",
      size: 16,
      fields: [
        Field { name: "risk", offset: 0, type: :u16 },
        Field { name: "history", offset: 8, type: pointer_to("Payment") },
      ],
    },
  ]

  Symbols(records, [
    Variable { name: "payment", type: pointer_to("Payment"), location: :register(payment) },
    Variable { name: "score", type: :u16, location: :register(score), scope: Scope { first: 3 } },
  ])
}

// A payment that's waiting, with the account behind it. A bug may have made its history circular.
pub data Customer { amount: Int, risk: Int, history: List<Int>, is_circular: Bool = false }

pub fn start(customers: [Customer]) -> Machine {
  require not customers.is_empty()

  var machine = Machine(code, memory_size: 0)
  cards = customers.map(customer => {
    history =
      add_payments(edit machine, customer.history.map(each => (each, 0)), customer.is_circular)
    owner = add_words(edit machine, [customer.risk, history])
    (customer.amount, add_words(edit machine, [4000 + machine.memory.size, owner]))
  })

  machine.registers[payment] = u64(add_payments(edit machine, cards, true))
  machine
}

// Adds a linked list with these amounts and cards, and returns its address.
fn add_payments(edit machine: Machine, payments: [(Int, Int)], is_circular: Bool) -> Int {
  if payments.is_empty() { return 0 }

  head = first_address + machine.memory.size
  for index, (cents, card) in payments {
    next = if index + 1 < payments.size {
      head + 24 * (index + 1)
    } else if is_circular {
      head
    } else {
      0
    }

    _ = add_words(edit machine, [cents, card, next])
  }

  head
}

fn add_words(edit machine: Machine, words: [Int]) -> Int {
  address = first_address + machine.memory.size
  for word in words { machine.memory.put_le_i64(word) }
  address
}
