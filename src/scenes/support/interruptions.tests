// Kills a run, or cuts the power, in the middle of its work.
import sim
import server/scenarios { kill, power_loss, run_command }

pub type Interruption = kill | power_loss

pub const max_operations = 400

pub type Operation = Int where 1 <= it <= max_operations

// Interrupts a run just before that file operation. Returns false if it had ended by then.
pub fn interrupt_run(operation: Int, how: Interruption, command: Str) -> Bool {
  (_, interrupted) = sim.pause_at_file_operation(
    operation,
    1m,
    () => run_command(command),
    _ => {
      match how {
        :kill => kill()
        :power_loss => power_loss()
      }

      true
    },
  )

  interrupted is not none
}

// Has the test run once for each way to interrupt the command at each of its file operations. It
// has to have fewer of those than `limit`, so that none is left out.
pub fn interrupt_anywhere(command: Str, limit: Int, ways: [Interruption] = Interruption.all) {
  operation = each(1..=limit)
  was_interrupted = interrupt_run(operation, each(ways), command)
  if operation == limit { expect not was_interrupted }
}
