// Runs the built program, for the scripts in test/ and slow/.
import error
import exec
import ./reference { Bank }

// Fails unless the exit code is right. `pasted` goes at the end of the diagram.
pub fn output_for(shape: Str, bank: Bank, pasted: Str = "") -> Text {
  program = Env.get("PROGRAM") else fail error.other("PROGRAM isn't set")
  input = "{bank.text()}\n{pasted}"
  ran = exec.run(exec.any_program(program, bank.options()), timeout: 5m, input: input)
  if not (ran.status is :exited(code) and code == bank.exit_code()) {
    fail error.other("{shape}: it ended with {ran.status}: {ran.error.utf8_lossy()}")
  }

  ran.unchecked_output.utf8_lossy()
}
