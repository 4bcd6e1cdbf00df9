// credits GRANTS CHARGES [--recent DAYS] [--from DATE] [--until DATE] [--plan FILE]
//
// Loads a charity's grants and charges, and shows them until the user quits. It saves nothing.
import cli
import io
import screen_io { ScreenIo }
import terminal
import time
import extra/term_ui as ui
import ./app { App }
import ./bill { Bill }
import ./input { File, Mistake }
import ./load
import ./period { Period }
import ./rate { DayCount }
import ./view

// Shows which donated credit covers each charge, and when the credits run out.
data Options {
  // a CSV file with the columns grant, order, amount, starts, expires, services and perhaps
  // used_before
  grants: cli.File,
  charges: cli.File,  // a CSV file with the columns date, project, service, amount
  recent: DayCount = 30,  // project the average use of the bill's last DAYS days
  from: time.Date?,  // leave out the charges before DATE, though the credit they used stays used
  until: time.Date?,  // add up amounts to DATE, and not to a year after the bill's end
  // a CSV file of known changes, with the columns change, project, service, amount, from, to
  plan: cli.File?,
}

Options is cli.Cli {
  grants as "GRANTS",
  charges as "CHARGES",
  recent as "--recent DAYS",
  from as "--from DATE",
  until as "--until DATE",
  plan as "--plan FILE"
}

// How long the program has to finish after a signal such as SIGTERM.
const time_to_stop = 5s

type CantLoad { message: LogLine }

fn Options.path(self, file: File) -> Path {
  match file {
    :grants => @grants.path()
    :charges => @charges.path()
    :plan => @plan?.path() else panic("a plan is read only if there is one")
  }
}

fn load_bill(options: Options) -> Bill {
  load.read_bill(options.plan is not none, file => io.read_text(options.path(file))) catch e {
    fail match e {
      io.Error(error) => CantLoad { message: "{error}" }
      Mistake(mistake) => {
        path = options.path(mistake.file)
        CantLoad { message: "{path.display()}, line {mistake.line}: {mistake.problem.message()}" }
      }
    }
  }
}

// Takes over the terminal, runs the view until it ends, and then puts the terminal back.
fn run_on_screen(edit app: App) -> ui.Ending {
  (ending, received) = terminal.full_screen(time_to_stop, screen => with ScreenIo = screen.io() {
    ui.run(edit app, (edit draft, edit provider) => with ui.View = edit provider {
      view.show(edit draft)
    })
  })

  // If a signal stopped the program, it exits by that signal once main has returned.
  if received is some(signal) { Signals.exit_with_signal(signal) }
  ending
}

fn main() -> u8 {
  options = cli.read<Options>("credits") catch e { return cli.report(e) }
  bill = load_bill(options) catch e { return io.report(1, "credits: {e.message}") }
  period = Period.new(bill, options.from?.day_number(), options.until?.day_number()) catch refusal {
    return cli.report(cli.invalid("credits", refusal.message()))
  }

  var app = App.new(bill, options.recent, period)
  ending = run_on_screen(edit app) catch e {
    return io.report(1, "credits: can't use the terminal: {e}")
  }

  match ending {
    :quit => 0
    :interrupted => 130  // as a shell reports Ctrl-C
  }
}
