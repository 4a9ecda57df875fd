// What the dispatcher has open.
import ./rules/truck { TruckId }

pub table Section | label: Str {
  findings        | "Findings"
  trucks          | "Trucks"
}

// A form that has no id is for something new.
pub type Dialog = truck_form(TruckId?) | retirement(TruckId)

pub var section = Section.findings
pub var dialog: Dialog? = none

pub fn go_to(next: Section) { @section = next }

pub fn open_dialog(next: Dialog) { @dialog = next }

pub fn close_dialog() { @dialog = none }
