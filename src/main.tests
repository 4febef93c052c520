// The tests of whole runs are in src/runs/, with a file for each rule. They run main on a simulated
// machine, with a fake in place of Python.

// Only this file can see main, so they call it by this name.
pub fn run_main() -> u8 { main() }
