// Compiles watch expressions into minimal memory captures, so that a simulated service can be
// inspected afterward without being held at a breakpoint.

pub module

import ./core/symbols

// Describing the program.
pub type Symbols = symbols.Symbols
pub type Type = symbols.Type
pub type Record = symbols.Record
pub type Field = symbols.Field
pub type Variable = symbols.Variable
pub type Location = symbols.Location
pub type Scope = symbols.Scope
pub type Instruction = symbols.Instruction
pub type BadSymbol = symbols.BadSymbol
pub type Flaw = symbols.Flaw
