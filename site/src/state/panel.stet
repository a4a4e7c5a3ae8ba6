// What the panel beside the timeline shows.

pub table Tab | title: Str {
  evidence    | "Evidence"
  provenance  | "Provenance"
}

pub var tab = Tab.evidence

pub fn show(chosen: Tab) { @tab = chosen }
