// Runs events through a planner, and puts what comes back into words.
import ./ejector/jets { Pulse, Warning }
import ./ejector/ledger { MissReason, Report }
import ./ejector/line { Line }
import ./ejector/planner { Planner }
import ./events { Event }

pub data BadEvent { message: Text }

type Totals {
  pulses: Size = 0,
  open_time: Int = 0,  // the sum of the pulses' lengths
  fired: Size = 0,
  missed: Size = 0,
  exposed: Size = 0,
}

pub unique type Replay { planner: Planner, totals: Totals, last_warning: Warning? = none }

pub fn Replay.new(line: Line) -> Replay { Replay { planner: Planner.new(line), totals: Totals {} } }

// Takes one line of an event file, and returns the lines to print for it.
pub fn Replay.feed(edit self, text: [u8]) -> Text fails BadEvent {
  event = events.parse(text) catch e { fail BadEvent { message: e.message() } }
  var output = ""
  match event else return output {
    :tick(time, count) => {
      plan = @planner.tick(time, count) catch e { fail BadEvent { message: e.message } }
      if plan.warning is some(warning) and plan.warning != @last_warning {
        output.add("{warning.name} time={time}\n")
      }

      @last_warning = plan.warning
      for pulse in plan.pulses { output.add(@totals.add_pulse(pulse)) }
      for report in plan.reports { output.add(@totals.add_report(report)) }
    }
    :eject(item) => {
      report = @planner.eject(item) catch e {
        fail BadEvent { message: "item {e.id} is already waiting to be ejected" }
      }

      if report is some(missed) { output.add(@totals.add_report(missed)) }
    }
    :protect(item) => if @planner.protect(item) is :exposed {
      @totals.exposed += 1
      output.add("exposed item={item.id}\n")
    }
    :purge(valve) => @planner.purge(valve) catch e {
      fail BadEvent { message: "there's no valve {e.valve}" }
    }
  }

  output
}

// Returns the last reports, the purges that are still waiting, and a summary.
pub fn Replay.finish(take self) -> Text {
  var output = "", totals = take @totals
  has_limit = @planner.jets.line.max_open is not none
  peak = @planner.jets.supply.peak
  ending = (take @planner).finish()
  for report in ending.reports { output.add(totals.add_report(report)) }
  for valve in ending.unpurged { output.add("unpurged valve={valve}\n") }

  if has_limit { output.add("air peak={peak} open_time={totals.open_time}\n") }
  output.add("total pulses={totals.pulses} fired={totals.fired} ")
  output + "missed={totals.missed} exposed={totals.exposed}\n"
}

fn Totals.add_pulse(edit self, pulse: Pulse) -> Text {
  @pulses += 1
  @open_time += pulse.close_at - pulse.open_at
  items = pulse.items.map(id => "{id}").join(",")
  "pulse valve={pulse.valve} open={pulse.open_at} close={pulse.close_at} items={items}\n"
}

fn Totals.add_report(edit self, report: Report) -> Text {
  match report.outcome {
    :fired(valves, out_of) => {
      @fired += 1
      "fired item={report.item} valves={valves}/{out_of}\n"
    }
    :missed(reason) => {
      @missed += 1
      "missed item={report.item} reason={describe(reason)}\n"
    }
  }
}

fn describe(reason: MissReason) -> Text {
  match reason {
    :protected(id) => "protected by={id}"
    :recovering => "recovering"
    :no_air => "no_air"
    :out_of_reach => "out_of_reach"
    :detected_late => "detected_late"
    :too_fast => "too_fast"
    :tick_gap => "tick_gap"
    :speed_change => "speed_change"
    :unfinished => "unfinished"
  }
}
