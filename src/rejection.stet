// What a person is told when their export can't be used.
import json { Json }
import ./curve { CurveError }
import ./instrument { ExportError }
import ./jumps

// This has the shape of the server's other errors, and adds the rows of the file that are at fault.
pub data Rejection is Json { error: Text, message: Text, rows: List<Int> = [] }

pub fn of_export(failure: ExportError) -> Rejection {
  match failure {
    :no_table => Rejection {
      error: "no_table",
      message: "The file has no row of headings that names a pH column and a volume column in mL, µL or L, such as Volume (mL).",
    }
    :unreadable(rows) => Rejection {
      error: "unreadable_rows",
      message: "Each row needs a volume from 0 to 10000 mL, a pH from -20 to 20, the same decimal mark in both, and no more cells than there are headings.",
      rows,
    }
  }
}

pub fn of_curve(failure: CurveError) -> Rejection {
  claim if failure is :not_increasing(rows) { result.rows == rows }

  match failure {
    :too_few_readings => Rejection {
      error: "too_few_readings",
      message: "The file has fewer than two readings.",
    }
    :not_increasing(rows) => Rejection {
      error: "volumes_not_increasing",
      message: "In these rows, the volume isn't greater than in the reading before.",
      rows,
    }
  }
}

pub fn too_many_jumps() -> Rejection {
  Rejection {
    error: "too_many_jumps",
    message: "The curve has more than {jumps.max_jumps} jumps in pH.",
  }
}
