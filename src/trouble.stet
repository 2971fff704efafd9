// Why a run can end with a message and exit code 2, apart from a bad option or a failure to read or
// write. None of these is the untrusted file's fault.
import scan

pub type Trouble =
  | misplaced_compare
  | new_is_a_dash
  | same_inputs
  | out_is_an_input
  | out_is_standard_output
  | out_is_not_ordinary
  | removable_input
  | bad_schema(name: Text, mistake: scan.ParseError)
  | out_past_format_limit

pub fn Trouble.message(self) -> Text {
  match self {
    :misplaced_compare => "--compare has to come first, followed by just OLD and NEW"
    :new_is_a_dash => "NEW can't be -"
    :same_inputs => "SCHEMA and FILE are the same file or stream"
    :out_is_an_input => "--out is one of the inputs"
    :out_is_standard_output => "--out is standard output"
    :out_is_not_ordinary => "--out has to be an ordinary file or /dev/null"
    :removable_input => "an input is named like the temporary files that writing --out may remove"
    :bad_schema(name, mistake) => "{name}:{mistake.line}:{mistake.column}: {mistake.message}"
    :out_past_format_limit => "OUT would be larger than the 4 GiB that the format allows"
  }
}
