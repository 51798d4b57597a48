// The fields of a form, as a person filled them in.
import error
import multipart
import unicode

// Fails with a 400 that names the first field that isn't one of these, or the first file that isn't
// the one that the form may take, whose name is "file".
pub fn refuse_unknown(form: multipart.Form, field_names: [Text], takes_file: Bool) {
  claim succeeds
    == (form.fields.all.all(((name, _)) => field_names.has(name))
      and form.files.all(file => takes_file and file.header.field_name == "file"))

  for (name, _) in form.fields.all {
    if not field_names.has(name) {
      fail error.with_field(error.bad_request("isn't a text field of this form"), name)
    }
  }

  for file in form.files {
    name = file.header.field_name
    if not (takes_file and name == "file") {
      fail error.with_field(error.bad_request("isn't a file that this form takes"), name)
    }
  }
}

// What was sent for a field, if anything was.
pub fn sent(form: multipart.Form, name: Str) -> Str? { unicode.trim(try form.fields.get(name)) }

// Whether `value` is what a field comes to, if it's a decimal: `kept` if it's left out, `default`
// if it's blank, and otherwise the number that was sent.
pub spec fn is_decimal<D: Decimal>(value: D?, text: Str?, kept: D?, default: D?) -> Bool {
  number = text else return value == kept
  if number.is_empty() { value == default } else { value is not none and value == D.read(number) }
}

// Returns `kept` for a field that's left out, and none for a blank one. Fails with a 400 that names
// one that `read` can't make sense of.
pub fn optional<T>(
  form: multipart.Form,
  name: Str,
  take kept: T?,
  read: fn(Str) -> T?,
  message: Literal,
) -> T? {
  text = sent(form, name) else return kept
  if text.is_empty() { return none }
  some(error.check_field(name, read(text), message))
}

// A field that ends up with no value is refused in the same words as a wrong one.
pub fn required<T>(
  form: multipart.Form,
  name: Str,
  take kept: T?,
  read: fn(Str) -> T?,
  message: Literal,
) -> T {
  error.check_field(name, optional(form, name, kept, read, message), message)
}
