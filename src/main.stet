import cli
import io
import system
import ./folding
import ./plan
import ./problems { Problem }
import ./report
import ./sampler
import ./targets
import ./tolerance_file
import ./tolerances { Rule }

type Targets = List<Text> where it.size > 0
type Length = Duration where it > 0s, "has to be longer than 0s"

// Shows what wakes an idle robot's threads, and which timer periods would let it rest longer.
data Options {
  targets: Targets,            // a process's id or name
  length: Length = 10s,        // how long to sample
  tolerances: cli.File?,       // lines of PROCESS TIMER TOLERANCE, such as "listener 20ms 10%"
  quiet_below: folding.Rate?,  // fold idle threads with fewer wakeups a second into one line
}

Options is cli.Cli {
  targets as "PROCESS",
  length as "--for TIME",
  tolerances as "-t --tolerances FILE",
  quiet_below as "--quiet-below RATE"
}

// `cli.read` keeps only an option's last value, and its `reject_repeats` would refuse a second
// `--for` too. In a command line that it accepts, whatever starts like this option is a use of it.
fn repeats_tolerances() -> Bool {
  arguments = Env.args()
  end = arguments.find_where(word => word == "--") else arguments.size
  arguments[..end].count(word => word.starts_with("-t") or word.starts_with("--tolerances")) > 1
}

fn complain(exit_code: u8, message: Str) -> u8 {
  io.report(exit_code, "wakes: {system.unquoted_line(message)}")
}

fn read_rules(options: Options) -> List<Rule> {
  claim if succeeds and options.tolerances is none { result.is_empty() }
  claim if succeeds and options.tolerances is not none {
    any io.read_text(_, _) returned text {
      tolerance_file.parse(text) returns rules and result == rules
    }
  }

  file = options.tolerances else return []
  tolerance_file.parse(io.read_text(file.path()))
}

// Prints the report, and returns the exit code.
fn run(options: Options, rules: [Rule]) -> u8 {
  claim if succeeds {
    any sampler.take_sample(_, _, given) returned sample {
      given == rules
        and io.printed() == report.text(sample, options.length, rules, options.quiet_below).bytes
        and result
          == if rules.any(rule => plan.is_unmatched_critical(rule, sample)) { 2 } else { 0 }
    }
  }

  processes = targets.find_processes(options.targets)
  sample = sampler.take_sample(processes, options.length, rules)
  io.write_stdout(report.text(sample, options.length, rules, options.quiet_below))
  if plan.unmatched_critical(sample, rules).is_empty() { 0 } else { 2 }
}

fn main() -> u8 {
  // Tolerances that can't be read are never taken as none.
  claim before run(_, given) {
    any read_rules(_) returned stated { given == stated }
  }

  claim every run(_, _) returned exit_code { result == exit_code }

  options = cli.read<Options>("wakes") catch e { return cli.report(e) }
  if repeats_tolerances() { return complain(2, "--tolerances may be given only once") }
  rules = read_rules(options) catch e {
    return match e {
      tolerance_file.BadLine(bad) =>
        complain(2, "line {bad.line} of the tolerances: {bad.mistake.message}")
      io.Error(failure) => complain(2, failure.unquoted())
    }
  }

  run(options, rules) catch e {
    match e {
      Problem(problem) => complain(1, problem.text())
      io.Error(failure) => complain(1, failure.unquoted())
    }
  }
}
