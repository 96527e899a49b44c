// The operator's config file. README.md describes each field.
import json { Json }
import time
import ./policy { Policy }
import ./revisions { Marker }

pub type ShellLine = Text where not it.is_blank() and not it.has(0), "must be a shell command"
pub type Period = time.Seconds where it > 0s, "must be above 0"

// A machine's name is also its folder's.
pub type MachineName = Text where is_machine_name(it), "must be letters, digits, - and _"

fn is_machine_name(name: Str) -> Bool {
  not name.is_empty() and name.bytes.all(c => c.is_letter() or c.is_digit() or c is '-' | '_')
}

pub data Machine {
  name: MachineName,
  build: ShellLine,
  measure: ShellLine,
  reachable: ShellLine? = none,
  build_timeout_seconds: Period = 1h,
  run_timeout_seconds: Period = 10m,
}

pub type Machines = List<Machine> where are_distinct(it), "must list machines with different names"

// Some disks ignore case, and two machines would then share a folder.
fn are_distinct(machines: [Machine]) -> Bool {
  names = Set.of(machines.map(machine => machine.name.lower_ascii()))
  not machines.is_empty() and names.size == machines.size
}

pub data Config {
  revisions: ShellLine,
  skip_markers: List<Marker> = [],
  notify: ShellLine? = none,
  poll_seconds: Period = 1m,
  poll_timeout_seconds: Period = 1m,
  machines: Machines,
  policy: Policy = Policy {},
}

pub Config is Json
