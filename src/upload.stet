// Reads and checks the form that a run is uploaded with, and analyzes its export.
import error
import multipart
import ./analysis { Analysis }
import ./curve { are_offending_rows, Curve, fails_to_increase }
import ./fields { is_decimal, sent }
import ./inflections
import ./instrument
import ./jumps
import ./method { Method }
import ./rejection { Rejection }
import ./state { FileName, Run, SampleName }
import ./units { Concentration, Milliliters, MolesPerLiter, Spacing }

pub data Upload {
  sample: SampleName,
  concentration: Concentration,
  spacing: Spacing,
  method: Method,
  file_name: FileName,
  content: [u8],
}

const field_names: List<Text> = ["sample", "concentration", "spacing"] + method.field_names

// The upload that `run` was made from, whose file has these bytes.
pub fn of_run(run: Run, content: [u8]) -> Upload {
  claim result.sample == run.sample and result.file_name == run.file_name
  claim result.concentration == run.analysis.concentration
    and result.spacing == run.analysis.spacing
  claim result.method == run.analysis.method and result.content == content

  Upload {
    sample: run.sample,
    concentration: run.analysis.concentration,
    spacing: run.analysis.spacing,
    method: run.analysis.method,
    file_name: run.file_name,
    content,
  }
}

// If the form is to change an `earlier` upload, that has the file, and the fields that are left
// out. Fails with a 400 that names the first field that's unknown, missing or wrong.
pub fn read(form: multipart.Form, earlier: Upload? = none) -> Upload {
  claim if succeeds {
    result.sample == (sent(form, "sample") else earlier?.sample else "")
      and is_decimal<MolesPerLiter>(
        result.concentration,
        sent(form, "concentration"),
        earlier?.concentration,
        none,
      )
      and is_decimal<Milliliters>(result.spacing, sent(form, "spacing"), earlier?.spacing, none)
      and result.method == method.read(form, earlier?.method else Method {})
  }

  claim if succeeds {
    if earlier is some(kept) {
      form.files.is_empty()
        and result.file_name == kept.file_name
        and result.content == kept.content
    } else {
      form.file("file") is some(file)
        and result.file_name == file.header.client_file_name
        and result.content == file.content
    }
  }

  // No field is ignored.
  claim if succeeds {
    every (name, _) in form.fields.all { field_names.has(name) }
  }

  fields.refuse_unknown(form, field_names, takes_file: earlier is none)
  sample = fields.required(
    form,
    "sample",
    earlier?.sample,
    text => SampleName.of(text),
    "must have 1 to 200 characters",
  )

  concentration = fields.required(
    form,
    "concentration",
    earlier?.concentration,
    read_concentration,
    "must be in mol/L, above 0 and at most 100, with up to 6 decimal places",
  )

  spacing = fields.required(
    form,
    "spacing",
    earlier?.spacing,
    read_spacing,
    "must be in mL, above 0 and at most 10000, with up to 6 decimal places",
  )

  used = method.read(form, earlier?.method else Method {})
  if earlier is some(kept) {
    return Upload { ..kept, sample, concentration, spacing, method: used }
  }

  file = error.check_field("file", form.file("file"), "must be the instrument's export")
  file_name = error.check_field(
    "file",
    FileName.of(file.header.client_file_name),
    "must have a name of at most 255 bytes",
  )

  Upload { sample, concentration, spacing, method: used, file_name, content: file.content }
}

pub type Outcome = accepted(Analysis) | rejected(Rejection)

pub fn Upload.examine(self) -> Outcome {
  // Results are for the file's own readings, and the form's own concentration, spacing and method.
  claim if result is :accepted(analysis) {
    instrument.readings_in(@content) returns readings
      and analysis.describes(readings, @concentration, @spacing, @method)
  }

  // Volumes that ever fail to increase are rejected, with each such row once, from the top down.
  claim if instrument.readings_in(@content) returns readings {
    if any i in 1..readings.size { fails_to_increase(readings, i) } {
      result is :rejected(refusal)
        and refusal.error == "volumes_not_increasing"
        and are_offending_rows(refusal.rows, readings)
        and every i in 1..refusal.rows.size { refusal.rows[i - 1] < refusal.rows[i] }
    }
  }

  // Any other curve is accepted unless it has too many jumps, with all that the search proposes.
  claim if instrument.readings_in(@content) returns readings {
    if Curve(readings) returns measured {
      if inflections.find(measured) returns candidates {
        result is :accepted(analysis)
          and analysis == Analysis(measured, candidates, @concentration, @spacing, @method)
      }
    }
  }

  readings = instrument.readings_in(@content) catch e { return :rejected(rejection.of_export(e)) }
  measured = Curve(readings) catch e { return :rejected(rejection.of_curve(e)) }
  candidates = inflections.find(measured) catch jumps.TooManyJumps(_) {
    return :rejected(rejection.too_many_jumps())
  }

  :accepted(Analysis(measured, candidates, @concentration, @spacing, @method))
}

fn read_concentration(text: Str) -> Concentration? {
  Concentration.of(try MolesPerLiter.read(text))
}

fn read_spacing(text: Str) -> Spacing? { Spacing.of(try Milliliters.read(text)) }
