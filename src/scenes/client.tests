// What the scenes send to the server, and how they read its replies and its disk.
import multipart
import server/scenarios { Reply, TestClient, anonymous, as_user, main_host }
import ./exports { two_jumps_export }

pub fn sign_up(name: Str) -> TestClient {
  as_user(name).with_login(anonymous().post("/join", "name={name}&password={name}+password", :form))
}

pub fn post_form(client: TestClient, parts: [multipart.Part], path: Str = "/runs") -> Reply {
  form = multipart.encode(parts)
  client.with_header("content-type", form.content_type).call_with_bytes("POST", path, form.body)
}

// The four parts that an upload needs.
pub fn form_of(
  export: [u8] = two_jumps_export,
  sample: Str = "maleic acid",
  concentration: Str = "0.1",
  spacing: Str = "0.5",
  file_name: Str = "run.csv",
) -> List<multipart.Part> {
  [
    :file("file", file_name, "text/csv", export),
    :field("sample", sample),
    :field("concentration", concentration),
    :field("spacing", spacing),
  ]
}

pub fn post_run(
  client: TestClient,
  export: [u8] = two_jumps_export,
  sample: Str = "maleic acid",
  concentration: Str = "0.1",
  spacing: Str = "0.5",
  method: Str = "",
) -> Reply {
  post_form(client, form_of(export, sample, concentration, spacing) + fields_in(method))
}

pub fn reanalyze(client: TestClient, run: Reply, changes: Str = "") -> Reply {
  post_form(client, fields_in(changes), "/runs/{run.text_at("id")}/reanalyze")
}

// The fields of a text such as "ratio=2 blank=".
pub fn fields_in(text: Str) -> List<multipart.Part> {
  var parts = List<multipart.Part>()
  for word in text.words() {
    (name, value) = word.cut('=')
    parts.push(:field(name, value else panic("a field has an equals sign")))
  }

  parts
}

pub fn volumes_of(run: Reply) -> List<Text> {
  List.filled_by(run.int_at("endpoints.size"), i => run.json_at("endpoints.{i}.volume_ml"))
}

pub fn is_between(run: Reply, path: Str, low: F64, high: F64) -> Bool {
  run.json_at(path).to_float() is some(number) and low < number < high
}

pub fn results_of(run: Reply) -> Text {
  names = ["analyte_mmol", "analyte_mol_per_l", "analyte_mg", "purity_percent", "no_amount"]
  names.map(name => run.json_at(name)).join(" ")
}

pub fn has_no_amount(run: Reply, reason: Str) -> Bool {
  run.status() == 201 and results_of(run) == "null null null null \"{reason}\""
}

pub fn refuses_field(reply: Reply, name: Str) -> Bool {
  reply.status() == 400 and reply.text_at("field") == name
}

pub fn expect_saved(client: TestClient, run: Reply, export: [u8]) {
  path = "/runs/{run.text_at("id")}"
  expect client.get(path).body == run.body and client.get("{path}/original").bytes() == export
}

pub const files_per_run = 2  // These are the original, and the copy for analyzing it again.

pub fn copy_paths() -> List<Text> {
  paths = main_host().edit_disk(disk => disk.files.keys())
  paths.filter(path => path.starts_with("data/copies/"))
}
