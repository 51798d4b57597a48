// Which forms are accepted for an upload, and which field a refusal names.
import server/scenarios { anonymous, stored_rows }
import ../main { with_server }
import ./client { expect_saved, form_of, post_form, post_run, refuses_field, sign_up }
import ./exports { two_jumps_export }

with scenarios

// Each of the method's fields, with the ends of its range and some values that it can't have.
const method_ranges: List<(Text, List<Text>, List<Text>)> = [
  ("expected", ["1", "100"], ["0", "101", "1.5", "last"]),
  ("endpoint", ["1", "100"], ["0", "101", "1.5", "first", "LAST"]),
  ("ratio", ["0.100000", "100.000000"], ["0", "0.099999", "100.000001", "1:2"]),
  ("blank", ["0.000000", "10000.000000"], ["-0.000001", "10000.000001"]),
  ("sample_volume", ["0.010000", "10000.000000"], ["0.009999", "10000.000001", "25mL"]),
  ("molar_mass", ["1.000000", "10000.000000"], ["0.999999", "10000.000001"]),
  ("sample_mass", ["0.000100", "10000.000000"], ["0.000099", "10000.000001"]),
  ("decimals", ["1", "6"], ["0", "7", "2.0", "two"]),
]

const default_method = `{"expected":null,"endpoint":1,"ratio":1.000000,"blank":0.000000,"sample_volume":null,"molar_mass":null,"sample_mass":null,"decimals":6}`

test "an upload is answered with its run" {
  with_server(() => {
    run = post_run(sign_up("ann"), sample: " Äpfelsäure ")
    expect run.status() == 201
    expect run.text_at("sample") == "Äpfelsäure" and run.text_at("file_name") == "run.csv"
    expect run.json_at("concentration_mol_per_l") == "0.100000"
    expect run.json_at("spacing_ml") == "0.500000"
    expect post_run(anonymous()).status() == 401
  })
}

test "a form that's sent twice makes two runs, even with the same idempotency key" {
  with_server(() => {
    ann = sign_up("ann").with_header("idempotency-key", "the-same-key")
    (first, second) = (post_run(ann), post_run(ann))
    expect first.status() == 201 and second.status() == 201
    expect first.text_at("id") != second.text_at("id") and stored_rows("runs").size == 2
  })
}

test "a field that's missing or wrong is named" {
  with_server(() => {
    ann = sign_up("ann")
    expect refuses_field(post_run(ann, sample: " "), "sample")
    expect refuses_field(post_run(ann, sample: "x".repeat(201)), "sample")
    for wrong in ["", "0", "-1", "NaN", "0.1 M", "0.0000001", "10001"] {
      expect refuses_field(post_run(ann, concentration: wrong), "concentration")
      expect refuses_field(post_run(ann, spacing: wrong), "spacing")
    }

    expect refuses_field(post_form(ann, form_of().filter(part => part is :field(_, _))), "file")
  })
}

test "each part of the form has to be sent exactly once" {
  with_server(() => {
    ann = sign_up("ann")
    parts = form_of()
    expect post_form(ann, parts).status() == 201
    for i, name in ["file", "sample", "concentration", "spacing"] {
      expect refuses_field(post_form(ann, parts + [parts[i]]), name)
      expect refuses_field(post_form(ann, parts[..i] + parts[i + 1..]), name)
    }
  })
}

test "a field or a file that the form doesn't have is named, and nothing is stored" {
  with_server(() => {
    ann = sign_up("ann")
    parts = form_of()
    for (name, value) in [("ratoi", "2"), ("ratoi", ""), ("Spacing", "1"), ("file", "run.csv")] {
      expect refuses_field(post_form(ann, parts + [:field(name, value)]), name)
    }

    for name in ["notes", "spacing"] {
      expect refuses_field(post_form(ann, parts + [:file(name, "a.txt", "text/plain", "2")]), name)
    }

    expect ann.get("/runs").int_at("runs.size") == 0
  })
}

test "an unknown field is named before one that's wrong" {
  with_server(() => {
    expect refuses_field(post_run(sign_up("ann"), concentration: "0", method: "ratoi=2"), "ratoi")
  })
}

test "a file's name may have 255 bytes, and no more" {
  with_server(() => {
    ann = sign_up("ann")
    for longest in ["x".repeat(255), "é".repeat(127) + "x"] {
      run = post_form(ann, form_of(file_name: longest))
      expect run.status() == 201 and run.text_at("file_name") == longest
      expect_saved(ann, run, two_jumps_export)
      expect refuses_field(post_form(ann, form_of(file_name: "{longest}x")), "file")
    }
  })
}

// The claim on `upload.read` would let it refuse any form.
test "fields at the ends of their ranges are accepted" {
  with_server(() => {
    ann = sign_up("ann")
    for (concentration, spacing) in [("100.000000", "0.000001"), ("0.000001", "10000.000000")] {
      run = post_run(ann, two_jumps_export, "é".repeat(200), concentration, spacing)
      expect run.status() == 201 and run.json_at("spacing_ml") == spacing
      expect run.json_at("concentration_mol_per_l") == concentration
    }

    expect refuses_field(post_run(ann, concentration: "100.000001"), "concentration")
    expect refuses_field(post_run(ann, spacing: "10000.000001"), "spacing")
  })
}

test "a field of the method is accepted at the ends of its range, and shown as it's used" {
  with_server(() => {
    ann = sign_up("ann")
    for (name, ends, _) in method_ranges {
      for value in ends {
        needed = if name == "sample_mass" { "molar_mass=60" } else { "" }
        run = post_run(ann, method: "{name}={value} {needed}")
        expect run.status() == 201 and run.json_at("method.{name}") == value
      }
    }

    expect post_run(ann, method: "expected=2 endpoint=2").int_at("method.endpoint") == 2
  })
}

test "a field of the method that's wrong or sent twice is named, and nothing is stored" {
  with_server(() => {
    ann = sign_up("ann")
    for (name, ends, wrong) in method_ranges {
      for value in wrong + ["-1", "NaN", "1,5", "1.0000001", "99999999999999999999"] {
        expect refuses_field(post_run(ann, method: "{name}={value}"), name)
      }

      expect refuses_field(post_run(ann, method: "{name}={ends[0]} {name}="), name)
    }

    expect refuses_field(post_run(ann, method: "expected=2 endpoint=3"), "endpoint")
    expect refuses_field(post_run(ann, method: "sample_mass=0.12"), "molar_mass")
    expect ann.get("/runs").int_at("runs.size") == 0
  })
}

test "a field of the method that's empty counts as left out" {
  with_server(() => {
    ann = sign_up("ann")
    all_empty = method_ranges.map(((name, _, _)) => "{name}=").join(" ")
    expect post_run(ann).json_at("method") == default_method
    expect post_run(ann, method: all_empty).json_at("method") == default_method
  })
}
