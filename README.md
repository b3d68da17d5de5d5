# snappoint
Compiles watch expressions into minimal memory captures, so that a simulated service can be inspected afterward without being held at a breakpoint.
