// The rules that span many calls. This file has the events that they share, and its parts have the
// rules:
//
//   laws/samples.stet    Which samples are rejected, and what a screened interval averages
//   laws/baselines.stet  When a baseline is learned, from which flows, and when it's overdue
//   laws/requests.stet   When a request is raised and cleared, and what adjustments do to that
//   laws/reports.stet    The original flow, the reports and the advice to replace
//   laws/saves.stet      That a save comes back exactly, and a damaged one doesn't
//
// Most rules drive a real Monitor through any history, keep their own count of what they see, and
// return false if they're broken. They start from any monitor, so they cover a new one and whatever
// can be restored from bytes. The counts are i128s, so that no setting can overflow them and escape
// a rule. A claim about a single call is on the function that it's about.

import ./envelope
import ./normalizer { Normalizer }
import ./skidflow { AlarmSettings, Interval, Monitor, Outcome, Report, Sample, Settings }

part laws/samples, laws/baselines, laws/requests, laws/reports, laws/saves

pub type Event =
  | sample(Sample)
  | cleaning
  | replacement
  | entered_original(F64)
  | adjustment(AlarmSettings)
  | restart

pub type NotRestored {}

// Only a sample has an outcome.
fn apply(edit monitor: Monitor, event: Event) -> Outcome? fails NotRestored {
  match event {
    :sample(sample) => return monitor.observe(sample)
    :cleaning => monitor.acknowledge_cleaning()
    :replacement => monitor.acknowledge_replacement()
    :entered_original(flow) => monitor.enter_original_flow(flow) catch _ {}
    :adjustment(chosen) => monitor.adjust(chosen) catch _ {}
    :restart => monitor = restored(monitor) else fail NotRestored {}
  }

  none
}

// Returns none unless the event was a sample, and that was accepted.
fn accepted_flow(outcome: Outcome?) -> F64? {
  match try outcome {
    :rejected(_) => none
    :learning(flow) | :normal(flow) | :low(flow) | :cleaning_request(flow) => flow
  }
}
