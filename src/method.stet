// A person's method: which of a curve's endpoints count, and how the assay follows from them.
import multipart
import ./fields

pub type EndpointCount = Int where 1 <= it <= 100

pub data Method {
  expected: EndpointCount? = none,  // Only this many endpoints are reported.
}

pub const field_names: List<Text> = ["expected"]

// Fails with a 400 that names the first field that's wrong.
pub fn read(form: multipart.Form) -> Method {
  expected = fields.optional(form, "expected", read_count, "must be a whole number from 1 to 100")
  Method { expected }
}

fn read_count(text: Str) -> EndpointCount? { EndpointCount.of(try text.to_int()) }
