import ./sample

fn refusal(text: Str) -> Text {
  symbols = sample.symbols()
  _ = compile(symbols, sample.instruction, text) catch e { return "{e.offset}: {e.message}" }
  "accepted"
}

test refusal {
  " payment -> card . holder->risk " => "accepted"
  ""                                 => "0: expected a value"
  "paymnet"                          => "0: there's no variable paymnet at instruction 5"
  "expired"                          => "0: there's no variable expired at instruction 5"
  "payment->cost"                    => "9: Payment has no field cost"
  "payment->"                        => "9: expected a field"
  "score.high"                       => "6: only a record has fields"
  "*score"                           => "0: expected a pointer"
  "&score"                           => "0: this value isn't in memory"
  "score[0]"                         => "5: only an array or a pointer can be indexed"
  "limits[payment]"                  => "6: expected an integer"
  "18446744073709551616"             => "0: expected a whole number that fits in a u64"
  "payment + 1"                      => "8: expected an integer"
  "payment == 1"                     => "8: expected an integer"
  "1 < 2 < 3"                        => "6: expected an integer"
  "true && limits"                   => "8: expected an integer, a bool or a pointer"
  "1 +"                              => "3: expected a value"
  "first(score, 2)"                  => "6: expected a list or an array"
  "first(payment->card, 2)"          => "6: Card has no link to a next node"
  "first(history, slot)"             => "15: expected a whole number that fits in a u64"
  "first(history, 2).cost"           => "18: Payment has no field cost"
  "!first(history, 2)"               => "1: first has to begin the expression"
  "0x"                               => "0: expected a whole number that fits in a u64"
  "score & 0644"                     => "8: a decimal number can't have a leading zero"
  "00"                               => "0: a decimal number can't have a leading zero"
  "0b1"                              => "0: expected a whole number that fits in a u64"
}

test "an unfinished or overlong expression is refused" {
  expect refusal(each("(score", "limits[1", "score score", "score é")) != "accepted"
}

test "deep nesting is refused before it can use up the stack" {
  expect refusal("(".repeat(99) + "score" + ")".repeat(99)) == "accepted"
  expect refusal("(".repeat(100) + "score" + ")".repeat(100)) == "100: nested 100 deep"
  expect refusal(each("(", "*", "-", "!", "limits[", "1||1&&1==1|1&1+1*(").repeat(100_000))
    .ends_with("nested 100 deep")
}

test "constant indexes and fields are folded into one offset" {
  expression = compile(sample.symbols(), sample.instruction, "payment[2].flags[1]")
  expect expression.result is :single(Operand { source: :place(Address { offset: 86, .. }), .. })
}

type Zeros = Size where it <= 3

test "a literal is accepted unless C would take it for octal, wherever it stands" (
  number: u64,
  zeros: Zeros,
) {
  place = each("#", " -#", "(#)", "slot & #", "limits[#]", "false && #", "first(history,  #).next")
  padding = "0".repeat(zeros)
  expect refusal(place.replace("#", "0x{padding}{number.hex(1)}")) == "accepted"
  expect refusal(place.replace("#", "{number}")) == "accepted"
  expect refusal(place.replace("#", "0{padding}{number}"))
    == "{try place.find('#')}: a decimal number can't have a leading zero"
}
