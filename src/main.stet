import cli
import io
import system
import ./report
import ./sampler

type Targets = List<Text> where it.size > 0
type Length = Duration where it > 0s, "has to be longer than 0s"

// Shows what wakes an idle robot's threads, and which timer periods would let it rest longer.
data Options {
  targets: Targets,      // a process's id or name
  length: Length = 10s,  // how long to sample
}

Options is cli.Cli { targets as "PROCESS", length as "--for TIME" }

fn complain(exit_code: u8, message: Str) -> u8 {
  io.report(exit_code, "wakes: {system.unquoted_line(message)}")
}

fn run(options: Options) {
  processes = sampler.find_processes(options.targets)
  sample = sampler.take_sample(processes, options.length)
  io.write_stdout(report.text(sample, options.length))
}

fn main() -> u8 {
  options = cli.read<Options>("wakes") catch e { return cli.report(e) }
  run(options) catch e {
    return match e {
      sampler.Problem(problem) => complain(1, problem.text())
      io.Error(failure) => complain(1, failure.unquoted())
    }
  }

  0
}
