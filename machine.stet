// A small register machine to run a service on, for those who don't have a simulator of their own.

pub module

import ./snappoint { Instruction, Recorder, Target }

const register_count = 16

// Memory begins here, so that a load through a null pointer fails.
pub const first_address = 0x1000

pub type Register = u8 where it < register_count

// A number of bytes. A narrow load fills the rest of its register with zeros.
pub type Width = u8 where 1 <= it <= 8

// Arithmetic wraps around. Where there's a result, it goes in the first register.
pub type Op =
  | set(Register, Int)
  | add(Register, Register, Register)
  | subtract(Register, Register, Register)
  | multiply(Register, Register, Register)
  | add_constant(Register, Register, Int)
  // The address is the second register plus the offset.
  | load(Register, Width, Register, Int)
  | store(Register, Width, Register, Int)
  | jump(Instruction)
  | jump_if_equal(Register, Register, Instruction)
  // This compares signed numbers.
  | jump_if_less(Register, Register, Instruction)
  | halt

pub type Status = running | halted | bad_address(u64) | bad_instruction

// An instruction is named by its index in `code`.
pub data Machine {
  code: List<Op>,
  memory: List<u8>,
  registers: [u64; register_count] = [0; register_count],
  next: Instruction = 0,
  status: Status = :running,
}

pub data BadAddress { address: u64 }

pub fn Machine.new(take code: List<Op>, memory_size: Size) -> Machine {
  Machine { code, memory: List.filled(memory_size, 0) }
}

// Runs up to `steps` instructions. If the machine is still running, a later call carries on.
pub fn Machine.run(edit self, edit recorder: Recorder, steps: Size) -> ignorable Status {
  for _ in 0..steps {
    if @status != :running { break }
    if @next >= @code.size {
      @status = :bad_instruction
      break
    }

    with Target = self { recorder.pass(@next) }
    @execute(@code[Int(@next)]) catch error { @status = :bad_address(error.address) }
  }

  @status
}

// An instruction that halts or fails stays as the next one.
fn Machine.execute(edit self, op: Op) fails BadAddress {
  var next = @next + 1
  match op {
    :set(to, number) => @registers[to] = u64.wrap(number)
    :add(to, a, b) => @registers[to] = @registers[a] +% @registers[b]
    :subtract(to, a, b) => @registers[to] = @registers[a] -% @registers[b]
    :multiply(to, a, b) => @registers[to] = @registers[a] *% @registers[b]
    :add_constant(to, from, number) => @registers[to] = @plus(from, number)
    :load(to, width, base, offset) => @registers[to] = @load(@plus(base, offset), width)
    :store(from, width, base, offset) => @store(@plus(base, offset), width, @registers[from])
    :jump(target) => next = target
    :jump_if_equal(a, b, target) => if @registers[a] == @registers[b] { next = target }
    :jump_if_less(a, b, target) => if Int.wrap(@registers[a]) < Int.wrap(@registers[b]) {
      next = target
    }
    :halt => {
      @status = :halted
      return
    }
  }

  @next = next
}

fn Machine.plus(self, register: Register, number: Int) -> u64 {
  @registers[register] +% u64.wrap(number)
}

pub fn Machine.load(self, address: u64, width: Width) -> u64 fails BadAddress {
  at = @position(address, width) else fail BadAddress { address }
  @memory[at..at + width].load_le64_padded()
}

// Stores the low bytes of the number.
pub fn Machine.store(edit self, address: u64, width: Width, number: u64) fails BadAddress {
  at = @position(address, width) else fail BadAddress { address }
  @memory[at..at + width].copy_from(number.le_bytes()[..width])
}

// Where the bytes are in `memory`, if they all are.
fn Machine.position(self, address: u64, size: Size) -> Size? {
  at = i128(address) - first_address
  if 0 <= at and at + size <= @memory.size { Size(at) } else { none }
}

pub Machine is Target {
  fn register(self, number: u8) -> u64? { @registers.get(number) }

  fn read(self, address: u64, size: Size, edit into: List<u8>) -> Bool {
    claim result == (first_address <= address and address + size <= first_address + @memory.size)
    claim if result {
      into == old into + @memory[address - first_address..][..size]
    }

    at = @position(address, size) else return false
    into.extend(@memory[at..at + size])
    true
  }
}
