// Helpers for the tests that run the real main on a simulated machine.
import server/scenarios { CommandResult, read_file, run_command, write_file }
import ./main
import ./samples { SmallSample }

const weights_files = embed "../testdata/weights/"

pub const fit_command = "fit --weights testdata/weights/two.txt"
pub const check_command = "check --weights testdata/weights/two.txt"

// The margins are 3, -1, 1 and 0.
pub const sample_text = "1,2,1.5\n0,0,1.5\n\n0,0.25,0\n1,1,2.5\n"

// This is that sample's table.
pub const table_text = "margin,probability\n-1,0\n0,0.5\n1,0.5\n3,1\n"

pub fn with_tool(scene: fn()) {
  scenarios.run(
    main.main,
    autostart: false,
    files: [("table.csv", table_text), ("sample.csv", sample_text)],
    () => {
      for (name, contents) in weights_files { write_file("testdata/weights/{name}", contents) }
      scene()
    },
  )
}

pub fn fit_sample(text: Str, options: Str = "") -> CommandResult {
  write_file("sample.csv", text)
  run_command("{fit_command} {options} --out table.csv sample.csv")
}

pub fn check_sample(text: Str, options: Str = "") -> CommandResult {
  write_file("sample.csv", text)
  run_command("{check_command} --table table.csv {options} sample.csv")
}

pub fn apply_table(text: Str) -> CommandResult {
  write_file("t", text)
  run_command("apply --table t", input: "0\n")
}

pub fn text_of(sample: SmallSample) -> Text {
  sample.map(((step, label)) => "{Int(label)},0,{F64(step) / 3.0}\n").join("")
}

pub fn save_table_of(sample: SmallSample) {
  outcome = fit_sample(text_of(sample))
  saved = read_file("table.csv") else panic("there's always a table")
  values = saved.lines()[1..].filter_map(line => line.cut(',').1)
  stderr = if values.all(value => value == values[0]) { flat_warning(values[0]) } else { "" }
  expect outcome == CommandResult { stderr }
}

pub fn refusal(message: Str) -> CommandResult {
  CommandResult { exit_code: 1, stderr: "calibrate: {message}\n" }
}

pub fn cut_short(line_number: Int) -> CommandResult {
  advice = "If it's whole, add a line break at the end"
  refusal("t: line {line_number}: the table may have been cut short. {advice}")
}

pub fn printed_table(endpoints: Str) -> CommandResult {
  CommandResult { stdout: "margin,probability\n{endpoints.replace(" ", "\n")}\n" }
}

pub fn printed_flat_table(endpoints: Str, probability: Str) -> CommandResult {
  CommandResult { ..printed_table(endpoints), stderr: flat_warning(probability) }
}

pub fn flat_warning(probability: Str) -> Text {
  "calibrate: warning: the table is flat, and gives every margin the probability {probability}\n"
}
