// Each fenced block of README.md is a command after a "$", and all that it prints.
import server/scenarios { CommandResult, read_file, run_command }
import ./command { with_files }

const readme: Str = embed "../README.md"
const theft: Str = embed "../rivers/theft.river"
const trade: Str = embed "../rivers/trade.river"

test "the samples in README.md run as shown" with scenarios {
  samples = readme.split_text("```\n").filter_map(block => block.strip_prefix("$ "))
  expect samples.size == 5

  with_files([("rivers/theft.river", theft), ("rivers/trade.river", trade)], () => {
    for sample in samples {
      (line, some(stdout)) = sample.cut('\n') else panic("a sample has its output")
      if line.strip_prefix("tmp/main ") is some(arguments) {
        expect run_command(arguments) == CommandResult { stdout }
      } else {
        expect read_file(line.trim_prefix("cat ")) == stdout
      }
    }
  })
}
