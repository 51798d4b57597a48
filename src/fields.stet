// The fields of a form, as a person filled them in.
import error
import multipart
import unicode

// Fails with a 400 that names the first field or file that isn't one of these.
pub fn refuse_unknown(form: multipart.Form, field_names: [Text], file_names: [Text]) {
  claim succeeds
    == (form.fields.all.all(((name, _)) => field_names.has(name))
      and form.files.all(file => file_names.has(file.header.field_name)))

  for (name, _) in form.fields.all {
    if not field_names.has(name) {
      fail error.with_field(error.bad_request("isn't a text field of this form"), name)
    }
  }

  for file in form.files {
    name = file.header.field_name
    if not file_names.has(name) {
      fail error.with_field(error.bad_request("isn't a file that this form takes"), name)
    }
  }
}

// A field that's left out is the same as a blank one.
pub fn text(form: multipart.Form, name: Str) -> Str { unicode.trim(form.fields.get(name) else "") }

// Returns none for a blank field. Fails with a 400 that names one that `read` can't make sense of.
pub fn optional<T>(form: multipart.Form, name: Str, read: fn(Str) -> T?, message: Literal) -> T? {
  sent = text(form, name)
  if sent.is_empty() { return none }
  some(error.check_field(name, read(sent), message))
}
