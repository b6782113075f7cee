import cli
import io
import system
import ./calendar { OutOfDates, last_date }
import ./design
import ./grid { InvalidGrid }
import ./job { Job }
import ./job_file { InvalidJob }
import ./mixing
import ./order
import ./report
import ./survey { Survey, UnknownColor }
import ./warning_text
import ./warnings

// Plans a mural's paint: the cans to buy, what to mix each day and where each color goes.
data Options {
  job: cli.File,         // the wall, scaffold, windows, stock paints and recipes, as JSON
  grid: cli.FileOrDash,  // the design, as a PGM image of color values, or - for standard input
}

Options is cli.Cli { job as "JOB", grid as "GRID" }

const invalid_input: u8 = 1
const unreadable_input: u8 = 2
const lost_output: u8 = 3

// Nothing is printed until both inputs have been read to their ends and accepted.
claim before io.with_stdout(_) { read_inputs returned _ }
claim never uses Stdout except [io.with_stdout, cli.read, cli.report]

// The plan that's printed is the one that was worked out from those inputs.
claim before report.write(mural, survey, days, purchases, _) {
  (any read_inputs(_) returned inputs { identical(inputs, (mural, survey)) })
    and (any mixing.schedule(its_job, its_survey) returned scheduled {
      identical(its_job, mural) and identical(its_survey, survey) and identical(scheduled, days)
    })
    and (any order.order_paint(its_job, its_days) returned ordered {
      identical(its_job, mural) and identical(its_days, days) and ordered == purchases
    })
}

claim before report.write(mural, _, _, _, _) { not mural.has_crossed_outline() }

// A warning comes after the whole plan, and is about that plan's job and grid.
claim before warn(mural, survey) {
  (io.with_stdout returned _)
    and any read_inputs(_) returned inputs { identical(inputs, (mural, survey)) }
}

fn main() -> u8 {
  // Every plan that's written is checked for warnings, and exits with 0 whatever they are.
  claim after io.with_stdout(_) returned _ { warn called }
  claim warn never called or result == 0

  options = cli.read<Options>("mural") catch e { return cli.report(e) }
  (mural, survey) = read_inputs(options) catch e {
    return match e {
      InvalidJob(invalid) => refuse_job(invalid.reason)
      InvalidGrid(invalid) => io.report(invalid_input, "mural: bad grid: {invalid.message}")
      UnknownColor(unknown) => io.report(
        invalid_input,
        "mural: bad grid: no color has the value {unknown.value}, in lift {unknown.lift}, bay {unknown.bay}",
      )
      io.Error(error) => io.report(unreadable_input, "mural: {error}")
    }
  }

  days = mixing.schedule(mural, survey) catch OutOfDates(_) {
    return refuse_job("the last day falls after {last_date}")
  }

  purchases = order.order_paint(mural, days)
  io.with_stdout(add => report.write(mural, survey, days, purchases, add)) catch e {
    return io.report(lost_output, "mural: output was lost: {e}")
  }

  warn(mural, survey)
  0
}

fn refuse_job(reason: Str) -> u8 {
  io.report(invalid_input, "mural: bad job: {system.unquoted_line(reason)}")
}

fn warn(mural: Job, survey: Survey) {
  for warning in warnings.find(mural, survey) {
    io.print_error("mural: warning: {warning_text.describe(warning, survey)}")
  }
}

fn read_inputs(options: Options) -> (Job, Survey) {
  claim if succeeds { not result.0.has_crossed_outline() }
  claim if succeeds {
    (any job_file.parse(_) returned parsed { identical(parsed, result.0) })
      and any design.survey_design(mural, _) returned survey { identical(result, (mural, survey)) }
  }

  mural = job_file.parse(io.read(options.job.path()))
  survey = design.survey_design(mural, options.grid.path())
  (mural, survey)
}
