// Reads and checks the form that a run is uploaded with, and analyzes its export.
import error
import multipart
import ./analysis { Analysis }
import ./curve { are_offending_rows, Curve, fails_to_increase }
import ./fields
import ./inflections
import ./instrument
import ./jumps
import ./method { Method }
import ./rejection { Rejection }
import ./state { FileName, SampleName }
import ./units { Concentration, Milliliters, MolesPerLiter, Spacing }

pub data Upload {
  sample: SampleName,
  concentration: Concentration,
  spacing: Spacing,
  method: Method,
  file_name: FileName,
  content: [u8],
}

const field_names: List<Text> = ["sample", "concentration", "spacing"] + method.field_names

// Fails with a 400 that names the first field that's unknown, missing or wrong.
pub fn read(form: multipart.Form) -> Upload {
  claim if succeeds {
    result.sample == fields.text(form, "sample")
      and MolesPerLiter.read(fields.text(form, "concentration")) == result.concentration
      and Milliliters.read(fields.text(form, "spacing")) == result.spacing
      and result.method == method.read(form)
      and form.file("file") is some(file)
      and result.file_name == file.header.client_file_name
      and result.content == file.content
  }

  fields.refuse_unknown(form, field_names, ["file"])
  sample = error.check_field(
    "sample",
    SampleName.of(fields.text(form, "sample")),
    "must have 1 to 200 characters",
  )

  concentration = error.check_field(
    "concentration",
    read_concentration(fields.text(form, "concentration")),
    "must be in mol/L, above 0 and at most 100, with up to 6 decimal places",
  )

  spacing = error.check_field(
    "spacing",
    read_spacing(fields.text(form, "spacing")),
    "must be in mL, above 0 and at most 10000, with up to 6 decimal places",
  )

  file = error.check_field("file", form.file("file"), "must be the instrument's export")
  file_name = error.check_field(
    "file",
    FileName.of(file.header.client_file_name),
    "must have a name of at most 255 bytes",
  )

  Upload {
    sample,
    concentration,
    spacing,
    method: method.read(form),
    file_name,
    content: file.content,
  }
}

pub type Outcome = accepted(Analysis) | rejected(Rejection)

pub fn Upload.examine(self) -> Outcome {
  // Results are for the file's own readings, and the form's own concentration, spacing and method.
  claim if result is :accepted(analysis) {
    instrument.readings_in(@content) returns readings
      and analysis.describes(readings, @concentration, @spacing, @method)
  }

  // Volumes that ever fail to increase are rejected, with each such row once, from the top down.
  claim if instrument.readings_in(@content) returns readings {
    if any i in 1..readings.size { fails_to_increase(readings, i) } {
      result is :rejected(refusal)
        and refusal.error == "volumes_not_increasing"
        and are_offending_rows(refusal.rows, readings)
        and every i in 1..refusal.rows.size { refusal.rows[i - 1] < refusal.rows[i] }
    }
  }

  // Any other curve is accepted unless it has too many jumps, with all that the search proposes.
  claim if instrument.readings_in(@content) returns readings {
    if Curve(readings) returns measured {
      if inflections.find(measured) returns candidates {
        result is :accepted(analysis)
          and analysis == Analysis(measured, candidates, @concentration, @spacing, @method)
      }
    }
  }

  readings = instrument.readings_in(@content) catch e { return :rejected(rejection.of_export(e)) }
  measured = Curve(readings) catch e { return :rejected(rejection.of_curve(e)) }
  candidates = inflections.find(measured) catch jumps.TooManyJumps(_) {
    return :rejected(rejection.too_many_jumps())
  }

  :accepted(Analysis(measured, candidates, @concentration, @spacing, @method))
}

fn read_concentration(text: Str) -> Concentration? {
  Concentration.of(try MolesPerLiter.read(text))
}

fn read_spacing(text: Str) -> Spacing? { Spacing.of(try Milliliters.read(text)) }
